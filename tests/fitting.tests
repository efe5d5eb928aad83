// How a limit keeps magazines small enough that they can't hoard the blocks that it allows.
import magazines { Block, Cache, Depot, Settings, set_limit, with_cache }
import random
import tasks
import ./helpers { allocate, open_all, surge, usual, visits }

locked port Buffers = Depot<512>

test "with one payment in flight between two threads, none is declined"
    with Buffers = Depot<512>.new(usual) {
  set_limit(Buffers, 1000)
  with_cache(Buffers, 0, (edit reader) => with_cache(Buffers, 1, (edit writer) => {
    for message in 1..=1_000_000 {
      if take reader.try_allocate(Buffers) is some(payment) { writer.free(Buffers, payment) }
      if message % 10_000 == 0 {
        reader.checkpoint(Buffers)
        writer.checkpoint(Buffers)
      }
    }

    expect Buffers.stats().threads[0].refusals == 0
    expect reader.capacity() == 64 and writer.capacity() == 64 and Buffers.stats().peak == 184
  }))
}

test "under a limit that README.md advises, a visit is dry only when half of it is live" (
  seed: u64,
) {
  var rng = random.new(seed)
  threads = 1 + rng.below(4)
  min_capacity = 1 + rng.below(4)
  limit = 4 * min_capacity * threads + rng.below(1 << rng.below(8))
  settings = Settings { threads, allowance: 4096, min_capacity, visit_threshold: rng.below(3) }
  with Buffers = Depot<512>.new(settings) {
    set_limit(Buffers, limit)
    var caches = open_all(Buffers, threads), live = List<Block<512>>()
    for _ in 0..100 {
      edit cache = caches[rng.below(threads)]
      count = rng.below(limit)
      match rng.below(10) {
        0..=3 => for _ in 0..count {
          is_visit = cache.idle_bytes() == 0
          match cache.try_allocate(Buffers) {
            some(block) => live.push(block)
            none => expect not is_visit or 2 * live.size >= limit
          }
        }
        4..=7 => for _ in 0..count { cache.free(Buffers, live.pop() else break) }
        8 => for _ in 0..count { live.push(cache.allocate(Buffers)) }
        else => cache.checkpoint(Buffers)
      }
    }

    for cache in take caches { cache.close(Buffers) }
  }
}

test "a limited switch stays small, however large its allowance and `max_capacity` are" {
  most = Int.max_value()
  stats = tasks.isolated(limits: tasks.Limits { memory: 2 << 20 }, () => {
    with Buffers = Depot<512>.new(Settings { threads: 2, allowance: most, max_capacity: most }) {
      set_limit(Buffers, 1000)
      with_cache(Buffers, 0, (edit cache) => {
        var pending = List<Block<512>>(), largest = 0
        for message in 0..2000 {
          if take cache.try_allocate(Buffers) is some(payment) { pending.push(payment) }
          if pending.size == 1000 {
            with_cache(Buffers, 1, (edit other) => other.free(Buffers, pending.remove(0)))
          }

          if message % 100 == 0 { cache.checkpoint(Buffers) }
          largest = max(largest, cache.capacity())
        }

        expect largest == 64
      })

      Buffers.stats()
    }
  })

  expect stats.threads[0].refusals == 0 and stats.peak == 1000
}

test "a thread doubles if the doubled capacity fits" with Buffers = Depot<512>.new(usual) {
  set_limit(Buffers, each(128, Int.max_value()))
  with_cache(Buffers, 0, (edit cache) => {
    _ = allocate(Buffers, edit cache, 80)
    expect cache.capacity() == 16 and visits(Buffers, 0) == 9
  })
}

test "a doubling that doesn't fit comes once the limit is lifted"
    with Buffers = Depot<512>.new(usual) {
  set_limit(Buffers, 127)
  with_cache(Buffers, 0, (edit cache) => {
    _ = allocate(Buffers, edit cache, 80)
    expect cache.capacity() == 8 and visits(Buffers, 0) == 10
    set_limit(Buffers, none)
    _ = cache.allocate(Buffers)
    expect cache.capacity() == 16
  })
}

test "a busy thread is halved at each checkpoint until it fits a new limit"
    with Buffers = Depot<512>.new(usual) {
  with_cache(Buffers, 0, (edit cache) => {
    surge(Buffers, edit cache, 20_000)
    set_limit(Buffers, 1000)
    expect cache.capacity() == 1024 and Buffers.stats().threads[0].capacity == 1024
    for capacity in [512, 256, 128, 64, 64, 64] {
      cache.checkpoint(Buffers)
      expect cache.capacity() == capacity
      surge(Buffers, edit cache, 20_000)
      expect cache.capacity() == capacity
    }
  })
}

test "dry visits earn nothing and leave a thread quiet, even where its doubling would fit"
    with Buffers = Depot<512>.new(usual) {
  set_limit(Buffers, 1000)
  with_cache(Buffers, 0, (edit first) => with_cache(Buffers, 1, (edit second) => {
    _ = allocate(Buffers, edit first, 1000)
    first.checkpoint(Buffers)
    _ = allocate(Buffers, edit first, 20)
    _ = allocate(Buffers, edit second, 20)
    expect first.capacity() == 64 and second.capacity() == 8 and visits(Buffers, 1) == 20
    first.checkpoint(Buffers)
    expect first.capacity() == 32
  }))
}
