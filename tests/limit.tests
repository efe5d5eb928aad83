// How a depot keeps its total, and what happens at its limit.
import cores
import magazines { Block, Cache, Depot, Settings, set_limit, trim, with_cache }
import ./helpers { allocate, free, held, in_depot, open, peak, refusals, surge, total, visits }

locked port Buffers = Depot<8>
locked port Others = Depot<8>

const small_magazines = Settings { threads: 2, allowance: 64, min_capacity: 4, visit_threshold: 8 }

// Returns the blocks of the tries that weren't refused.
fn try_times(edit cache: Cache<8>, count: Size) -> List<Block<8>> {
  var blocks = List<Block<8>>()
  for _ in 0..count { blocks.push(cache.try_allocate(Buffers) else continue) }
  blocks
}

test "a trim lowers the total, and the peak stays" with Buffers = Depot<8>.new(small_magazines) {
  with_cache(Buffers, 0, (edit cache) => {
    surge(Buffers, edit cache, 20)
    expect total(Buffers) == 20 and peak(Buffers) == 20
    expect trim(Buffers, keep: 2) == 10
    expect total(Buffers) == 10 and peak(Buffers) == 20
  })
}

test "trimming another depot's blocks lowers the total, but not below 0"
    with Buffers = Depot<8>.new(small_magazines), Others = Depot<8>.new(small_magazines) {
  (count, expected) = each((3, 1), (4, 0), (5, 0))
  foreign = with_cache(Others, 0, (edit cache) => allocate(Others, edit cache, count))
  var cache = open(Buffers, 0)
  _ = allocate(Buffers, edit cache, 4)
  free(Buffers, edit cache, foreign)
  cache.close(Buffers)
  expect total(Buffers) == 4
  expect trim(Buffers, keep: 0) == count
  expect total(Buffers) == expected and peak(Buffers) == 4
}

test "a limit can be set and lifted without a cache" with Buffers = Depot<8>.new(small_magazines) {
  expect Buffers.stats().limit is none
  limit = each(0, 6, Int.max_value())
  set_limit(Buffers, limit)
  expect Buffers.stats().limit == limit
  set_limit(Buffers, none)
  expect Buffers.stats().limit is none and visits(Buffers, 0) == 0 and visits(Buffers, 1) == 0
}

test "lowering the limit gives idle blocks back to the heap"
    with Buffers = Depot<8>.new(small_magazines) {
  with_cache(Buffers, 0, (edit cache) => {
    surge(Buffers, edit cache, 20)
    expect held(cache) == 8 and in_depot(Buffers) == 12
    set_limit(Buffers, 10)
    expect in_depot(Buffers) == 2 and total(Buffers) == 10
    set_limit(Buffers, 5)
    expect in_depot(Buffers) == 0 and total(Buffers) == 8
    cache.checkpoint(Buffers)
    expect held(cache) == 4 and in_depot(Buffers) == 1 and total(Buffers) == 5
    expect trim(Buffers, keep: 0) == 1
    expect total(Buffers) == 4 and peak(Buffers) == 20
  })
}

test "blocks that a free or a close brings go to the heap, until the total is at the limit"
    with Buffers = Depot<8>.new(small_magazines) {
  with_cache(Buffers, 0, (edit cache) => {
    live = allocate(Buffers, edit cache, 20)
    set_limit(Buffers, 3)
    free(Buffers, edit cache, live)
    expect held(cache) == 8 and in_depot(Buffers) == 0 and total(Buffers) == 8
  })

  expect in_depot(Buffers) == 3 and total(Buffers) == 3
}

test "a visit takes the depot's blocks first, and makes only what the limit allows"
    with Buffers = Depot<8>.new(small_magazines) {
  _live = with_cache(Buffers, 1, (edit cache) => allocate(Buffers, edit cache, 3))
  (limit, expected) = each((4, 4), (5, 5), (7, 7), (Int.max_value(), 7))
  set_limit(Buffers, limit)
  with_cache(Buffers, 0, (edit cache) => {
    _ = cache.allocate(Buffers)
    expect total(Buffers) == expected and held(cache) == expected - 4 and in_depot(Buffers) == 0
  })
}

test "a dry visit makes one block, and doesn't keep its thread from being quiet"
    with Buffers = Depot<8>.new(Settings { ..small_magazines, visit_threshold: 0 }) {
  with_cache(Buffers, 0, (edit cache) => {
    _ = allocate(Buffers, edit cache, 8)
    cache.checkpoint(Buffers)
    set_limit(Buffers, 8)
    _ = allocate(Buffers, edit cache, 20)
    expect total(Buffers) == 28
      and visits(Buffers, 0) == 21
      and held(cache) == 0
      and cache.capacity() == 8
    cache.checkpoint(Buffers)
    expect cache.capacity() == 4
  })
}

test "tries are refused at the limit, and ordinary allocations go over it"
    with Buffers = Depot<8>.new(small_magazines) {
  set_limit(Buffers, 6)
  with_cache(Buffers, 0, (edit cache) => {
    var live = try_times(edit cache, 6)
    expect live.size == 6 and try_times(edit cache, 2).is_empty()
    expect visits(Buffers, 0) == 4
      and refusals(Buffers, 0) == 2
      and total(Buffers) == 6
      and peak(Buffers) == 6

    for _ in 0..1000 {
      cache.free(Buffers, live.remove(0))
      live.append(try_times(edit cache, 1))
    }

    expect live.size == 6 and visits(Buffers, 0) == 4

    live.append(allocate(Buffers, edit cache, 7))
    expect total(Buffers) == 13
      and visits(Buffers, 0) == 11
      and refusals(Buffers, 0) == 2
      and cache.capacity() == 4
    free(Buffers, edit cache, live)
    expect visits(Buffers, 0) == 13 and held(cache) == 5 and in_depot(Buffers) == 1
    expect total(Buffers) == 6 and peak(Buffers) == 13
  })
}

test "refusals earn no capacity, and end when the limit is lifted"
    with Buffers = Depot<8>.new(Settings { ..small_magazines, visit_threshold: 0 }) {
  set_limit(Buffers, 0)
  with_cache(Buffers, 0, (edit cache) => {
    expect try_times(edit cache, 100).is_empty()
    expect visits(Buffers, 0) == 100 and refusals(Buffers, 0) == 100 and cache.capacity() == 4
    expect Buffers.stats().blocks_made == 0
    set_limit(Buffers, none)
    expect cache.try_allocate(Buffers) is not none
    expect cache.capacity() == 8 and total(Buffers) == 8
  })
}

test "a thread's refusals carry on when it reopens" with Buffers = Depot<8>.new(small_magazines) {
  set_limit(Buffers, 0)
  for _ in 0..2 {
    _ = with_cache(Buffers, 1, (edit cache) => try_times(edit cache, 3))
  }

  expect refusals(Buffers, 0) == 0 and refusals(Buffers, 1) == 6
}

test "a block that's dropped, or freed to another depot, stays in its maker's total"
    with Buffers = Depot<8>.new(small_magazines), Others = Depot<8>.new(small_magazines) {
  set_limit(Buffers, 4)
  with_cache(Buffers, 0, (edit cache) => {
    var live = try_times(edit cache, 4)
    _ = live.pop()
    var other = open(Others, 0)
    free(Others, edit other, live)
    expect total(Buffers) == 4 and Others.stats().total == 0
    expect cache.try_allocate(Buffers) is none

    other.close(Others)
    expect Others.stats().total == 0
    expect trim(Others, keep: 0) == 3
    expect total(Buffers) == 4 and Others.stats().total == 0

    // Raising the limit makes up for them.
    set_limit(Buffers, 8)
    expect try_times(edit cache, 9).size == 4
  })
}

test "a thread hands in once after another is refused, and keeps its newest blocks"
    with Buffers = Depot<8>.new(small_magazines) {
  set_limit(Buffers, 8)
  with_cache(Buffers, 0, (edit first) => with_cache(Buffers, 1, (edit second) => {
    var live = allocate(Buffers, edit first, 8)
    for number, edit block in live { block.bytes()[0] = u8(number + 1) }
    free(Buffers, edit first, live)
    first.checkpoint(Buffers)
    expect held(first) == 8 and second.try_allocate(Buffers) is none

    first.checkpoint(Buffers)
    expect held(first) == 4 and in_depot(Buffers) == 4
    handed_in = try_times(edit second, 4)
    expect handed_in.map(block => block.bytes()[0]).sorted() == [1, 2, 3, 4]
    expect Buffers.stats().blocks_made == 8

    free(Buffers, edit first, handed_in)
    first.checkpoint(Buffers)
    expect held(first) == 8
  }))
}

test "a quiet thread that's over the limit is halved, and hands in too"
    with Buffers = Depot<8>.new(Settings { ..small_magazines, visit_threshold: 0 }) {
  with_cache(Buffers, 0, (edit cache) => {
    surge(Buffers, edit cache, 9)
    cache.checkpoint(Buffers)
    expect cache.capacity() == 16 and held(cache) == 24
    set_limit(Buffers, 20)
    cache.checkpoint(Buffers)
    expect cache.capacity() == 8
      and held(cache) == 4
      and in_depot(Buffers) == 16
      and total(Buffers) == 20
  })
}

test "a thread hands in for its own dry visit, but not for one before it opened"
    with Buffers = Depot<8>.new(small_magazines) {
  set_limit(Buffers, 0)
  _ = with_cache(Buffers, 0, (edit cache) => try_times(edit cache, 1))
  with_cache(Buffers, 0, (edit cache) => {
    (dry_visits, kept) = each((0, 8), (1, 4))
    _ = try_times(edit cache, dry_visits)
    set_limit(Buffers, none)
    surge(Buffers, edit cache, 8)
    cache.checkpoint(Buffers)
    expect held(cache) == kept
  })
}

test "alternating needs no visit at any limit, even after handing in"
    with Buffers =
      Depot<8>.new(Settings { ..small_magazines, min_capacity: 1, visit_threshold: 0 }) {
  with_cache(Buffers, 0, (edit cache) => {
    surge(Buffers, edit cache, each(1..=16))
    limit = each(0, 1, total(Buffers) - 1, total(Buffers))
    set_limit(Buffers, limit)
    is_midway = each(false, true)
    warm = visits(Buffers, 0)
    for round, is_try in [true, false, true, true, false, false] {
      live = if is_try { try_times(edit cache, 1) } else { allocate(Buffers, edit cache, 1) }

      // The thread learns of the limit at its first checkpoint.
      expect live.size == Int(not is_try or round == 0 or limit > 0)
      if is_midway { cache.checkpoint(Buffers) }
      free(Buffers, edit cache, live)
      if not is_midway { cache.checkpoint(Buffers) }
    }

    expect Buffers.trade_empty.calls.size + Buffers.trade_full.calls.size == warm
  })
}

test "threads that try at the same time get just the limit between them"
    with Buffers = Depot<8>.new(Settings { ..small_magazines, threads: 3, min_capacity: 2 }) {
  set_limit(Buffers, 5)
  counts = simulate(only: [], () => cores.map([0, 1, 2], thread => {
    with_cache(Buffers, thread, (edit cache) => try_times(edit cache, 6).size)
  }))

  expect counts.sum() == 5 and peak(Buffers) == 5
  for thread, count in counts { expect refusals(Buffers, thread) == 6 - count }
}

test "a limit that's lowered in the middle of other threads' calls leaves no block idle over it"
    with Buffers =
      Depot<8>.new(Settings { ..small_magazines, min_capacity: 1, visit_threshold: 1 }) {
  _ = simulate(only: [], () => cores.map([0, 1, 2], thread => {
    for limit in [6, 2] {
      if thread == 2 {
        set_limit(Buffers, limit)
      } else {
        with_cache(Buffers, thread, (edit cache) => {
          tried = try_times(edit cache, 3)
          surge(Buffers, edit cache, 3)
          cache.checkpoint(Buffers)
          free(Buffers, edit cache, tried)
        })
      }

      stats = Buffers.stats()
      if stats.limit is some(most) and stats.total > most { expect stats.depot_idle_bytes == 0 }
    }
  }))

  expect total(Buffers) == 2 and in_depot(Buffers) == 2
}

test "a block that was made over the limit serves no try once it's freed"
    with Buffers = Depot<8>.new(small_magazines) {
  set_limit(Buffers, 0)
  with_cache(Buffers, 0, (edit cache) => {
    for _ in 0..20 {
      expect cache.try_allocate(Buffers) is none
      surge(Buffers, edit cache, 1)
      cache.checkpoint(Buffers)
      expect cache.try_allocate(Buffers) is none and total(Buffers) == 1
    }
  })
}

test "a thread refuses tries by itself, until it holds more than the excess or notes a new one"
    with Buffers = Depot<8>.new(small_magazines) {
  set_limit(Buffers, 6)
  with_cache(Buffers, 0, (edit cache) => {
    var live = try_times(edit cache, 6)
    expect live.size == 6 and cache.try_allocate(Buffers) is none
    surge(Buffers, edit cache, 1)
    expect try_times(edit cache, 10).is_empty() and held(cache) == 1
    expect total(Buffers) == 7 and visits(Buffers, 0) == 4 and refusals(Buffers, 0) == 1
    cache.checkpoint(Buffers)
    expect visits(Buffers, 0) == 4 and refusals(Buffers, 0) == 11

    free(Buffers, edit cache, live.split_off(4))
    expect try_times(edit cache, 2).size == 2 and cache.try_allocate(Buffers) is none
    expect held(cache) == 1 and visits(Buffers, 0) == 4

    set_limit(Buffers, none)
    expect cache.try_allocate(Buffers) is none
    cache.checkpoint(Buffers)
    expect refusals(Buffers, 0) == 13 and cache.try_allocate(Buffers) is not none
    expect held(cache) == 0 and visits(Buffers, 0) == 4
  })
}

test "a thread goes by old news until its checkpoint" with Buffers = Depot<8>.new(small_magazines) {
  set_limit(Buffers, 4)
  with_cache(Buffers, 0, (edit first) => with_cache(Buffers, 1, (edit second) => {
    expect try_times(edit first, 4).size == 4
    over = allocate(Buffers, edit first, 3)
    expect total(Buffers) == 7
    free(Buffers, edit second, over)
    expect second.try_allocate(Buffers) is not none
    second.checkpoint(Buffers)
    expect held(second) == 2 and second.try_allocate(Buffers) is none and visits(Buffers, 1) == 0
  }))
}

test "a thread notes the excess when it opens, and reports its refusals when it closes"
    with Buffers = Depot<8>.new(small_magazines) {
  set_limit(Buffers, 4)
  with_cache(Buffers, 0, (edit first) => {
    expect try_times(edit first, 4).size == 4
    over = allocate(Buffers, edit first, 3)
    expect total(Buffers) == 7
    var second = open(Buffers, 1)
    free(Buffers, edit second, over)
    expect second.try_allocate(Buffers) is none
    second.close(Buffers)
    expect refusals(Buffers, 1) == 1 and visits(Buffers, 1) == 0 and total(Buffers) == 4
  })
}

test "a free's visit notes the excess that's left, and reports refusals"
    with Buffers = Depot<8>.new(small_magazines) {
  with_cache(Buffers, 0, (edit cache) => {
    var live = allocate(Buffers, edit cache, 20)
    set_limit(Buffers, 10)
    free(Buffers, edit cache, live.split_off(11))
    expect held(cache) == 5 and total(Buffers) == 16 and cache.try_allocate(Buffers) is none
    free(Buffers, edit cache, live.split_off(7))
    expect held(cache) == 5 and total(Buffers) == 12 and refusals(Buffers, 0) == 1
    expect try_times(edit cache, 3).size == 3 and cache.try_allocate(Buffers) is none
    expect visits(Buffers, 0) == 7
  })
}

test "threads that decline at the same time accept just the limit between them"
    with Buffers = Depot<8>.new(Settings { ..small_magazines, threads: 3, min_capacity: 1 }) {
  set_limit(Buffers, 5)
  counts = simulate(only: [], () => cores.map([0, 1, 2], thread => {
    with_cache(Buffers, thread, (edit cache) => {
      var accepted = 0
      for round in 0..8 {
        if cache.try_allocate(Buffers) is none {
          surge(Buffers, edit cache, 1)
        } else {
          accepted += 1
        }

        if round % 3 == 0 { cache.checkpoint(Buffers) }
      }

      accepted
    })
  }))

  expect counts.sum() == 5 and total(Buffers) == 5 and peak(Buffers) <= 5 + 3
  for thread, count in counts { expect refusals(Buffers, thread) == 8 - count }
}

// NOTES.md warns of this.
test "threads whose last idle blocks are over a very low limit are all refused"
    with Buffers = Depot<8>.new(small_magazines) {
  with_cache(Buffers, 0, (edit first) => {
    with_cache(Buffers, 1, (edit second) => {
      surge(Buffers, edit first, 4)
      surge(Buffers, edit second, 4)
      set_limit(Buffers, 4)
      for _ in 0..3 {
        first.checkpoint(Buffers)
        second.checkpoint(Buffers)
        expect first.try_allocate(Buffers) is none and second.try_allocate(Buffers) is none
      }
    })

    first.checkpoint(Buffers)
    expect try_times(edit first, 5).size == 4
  })
}

type Few = Int where 0 <= it <= 12
type Call = try_allocate(Few) | allocate(Few) | free(Few) | checkpoint | reopen | trim(Few)

test "one thread's try succeeds exactly when fewer blocks than the limit are live" (
  limit: Few,
  smallest: Few,
  visit_threshold: Few,
  calls: List<Call>,
) {
  settings = Settings { threads: 1, allowance: 64, min_capacity: 1 + smallest, visit_threshold }
  with Buffers = Depot<8>.new(settings) {
    set_limit(Buffers, limit)
    var cache = open(Buffers, 0), live = List<Block<8>>()
    for call in calls {
      match call {
        :try_allocate(count) => for _ in 0..count {
          tried = try_times(edit cache, 1)
          expect tried.size == Int(live.size < limit)
          live.append(tried)
        }
        :allocate(count) => live.append(allocate(Buffers, edit cache, count))
        :free(count) => for _ in 0..count { cache.free(Buffers, live.pop() else break) }
        :checkpoint => cache.checkpoint(Buffers)
        :reopen => {
          cache.close(Buffers)
          cache = open(Buffers, 0)
        }
        :trim(keep) => trim(Buffers, keep)
      }
    }

    cache.close(Buffers)
  }
}
