// A block that's lent to some work, and freed however that ends.
import magazines { Block, Cache, Depot, Settings, set_limit, with_cache }
import sim
import tasks
import ./helpers { held, peak, refusals, surge, total, usual, visits }

locked port Buffers = Depot<512>

data BadMessage { number: Int }

test "work that fails with a lent block doesn't use up the limit"
    with Buffers = Depot<512>.new(usual) {
  set_limit(Buffers, 1000)
  with_cache(Buffers, 0, (edit cache) => {
    var failures = 0
    for number in 1..=200_000 {
      answer = cache.try_with_block(Buffers, (edit _, edit _) => {
        if number % 100 == 0 { fail BadMessage { number } }
        number
      }) catch failure {
        failures += 1
        failure.number
      }

      expect answer == number
      if number % 1000 == 0 { cache.checkpoint(Buffers) }
    }

    stats = Buffers.stats()
    expect failures == 2000 and stats.threads[0].refusals == 0
    expect stats.total == 8 and stats.peak == 8
  })
}

test "if the try is refused, the work isn't run" with Buffers = Depot<512>.new(usual) {
  set_limit(Buffers, 0)
  var has_run = false
  outcome = with_cache(Buffers, 0, (edit cache) => {
    cache.try_with_block(Buffers, (edit _, edit _) => { has_run = true })
  })

  expect outcome is none and not has_run and Buffers.stats().threads[0].refusals == 1
}

test "a try that's refused with no lock doesn't run the work either, and shows at the checkpoint"
    with Buffers = Depot<512>.new(usual) {
  set_limit(Buffers, 0)
  with_cache(Buffers, 0, (edit cache) => {
    surge(Buffers, edit cache, 1)
    var runs = 0
    for _ in 0..3 {
      expect cache.try_with_block(Buffers, (edit _, edit _) => { runs += 1 }) is none
    }

    expect runs == 0 and visits(Buffers, 0) == 1 and refusals(Buffers, 0) == 0
    cache.checkpoint(Buffers)
    expect visits(Buffers, 0) == 1 and refusals(Buffers, 0) == 3 and total(Buffers) == 1
  })
}

test "a failure that passes through two lendings frees both blocks"
    with Buffers = Depot<512>.new(usual) {
  set_limit(Buffers, 2)
  with_cache(Buffers, 0, (edit cache) => {
    for number in 0..1000 {
      expect cache.try_with_block(Buffers, (edit inner, edit _) => {
        inner.try_with_block(Buffers, (edit _, edit _) => { fail BadMessage { number } })
      }) fails BadMessage(failure) and failure.number == number
    }

    expect held(cache) == 2 and visits(Buffers, 0) == 1
    expect total(Buffers) == 2 and peak(Buffers) == 2
  })
}

test "a refusal inside the work isn't taken for the work's own"
    with Buffers = Depot<512>.new(usual) {
  set_limit(Buffers, 1)
  with_cache(Buffers, 0, (edit cache) => {
    outcome = cache.try_with_block(Buffers, (edit inner, edit bytes) => {
      bytes[511] = 7
      inner.try_with_block(Buffers, (edit _, edit _) => 1)
    })

    expect outcome is some(none)
    expect cache.try_with_block(Buffers, (edit _, edit bytes) => bytes[511]) == 7
  })
}

type Few = Int where 0 <= it <= 40
type Act = allocate(Few) | free(Few) | checkpoint
data Work { acts: List<Act>, is_failing: Bool }

fn Work.run(self, edit cache: Cache<512>, edit live: List<Block<512>>) {
  for act in @acts {
    match act {
      :allocate(count) => for _ in 0..count { live.push(cache.allocate(Buffers)) }
      :free(count) => for _ in 0..count { cache.free(Buffers, live.pop() else break) }
      :checkpoint => cache.checkpoint(Buffers)
    }
  }

  if @is_failing { fail BadMessage { number: 0 } }
}

test "a lent block is freed once, whatever its work does with the cache" (
  limit: Few,
  works: List<Work>,
) with Buffers = Depot<512>.new(Settings { ..usual, min_capacity: 1, visit_threshold: 1 }) {
  set_limit(Buffers, limit)
  with_cache(Buffers, 0, (edit cache) => {
    var live = List<Block<512>>()
    for work in works {
      _ = cache.try_with_block(
        Buffers,
        (edit inner, edit _) => work.run(edit inner, edit live),
      ) catch BadMessage(_) {
        none
      }

      stats = Buffers.stats()
      expect 512 * stats.total == 512 * live.size + cache.idle_bytes() + stats.depot_idle_bytes
    }
  })
}

test "a lent block whose work panics is written off" with Buffers = Depot<512>.new(usual) {
  sim.allow_panics(1)
  expect tasks.isolated(() => with_cache(Buffers, 0, (edit cache) => {
    _ = cache.try_with_block(Buffers, (edit _, edit bytes) => {
      if bytes[0] == 0 { panic("a bad message") }
    })
  })) fails tasks.StopReport(_)

  expect with_cache(Buffers, 0, (edit _) => Buffers.stats().total) == 0
}
