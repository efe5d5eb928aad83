// Raising and lowering the allowance while a depot is in use.
import magazines {
  Cache, CannotSetAllowance, Depot, Settings, Stats, set_allowance, set_limit, with_cache,
}
import tasks
import ./helpers { allocate, surge, visits }

locked port Buffers = Depot<8>

fn new_depot(allowance: Int, max_capacity: Int = 1024) -> Depot<8> {
  Depot<8>.new(Settings {
    threads: 2,
    allowance,
    min_capacity: 4,
    max_capacity,
    visit_threshold: 8,
  })
}

fn with_both<E>(work: fn(edit Cache<8>, edit Cache<8>) fails E) {
  with_cache(Buffers, 0, (edit first) => {
    with_cache(Buffers, 1, (edit second) => work(edit first, edit second))
  })
}

fn allowance() -> Int { Buffers.stats().allowance }

fn granted() -> Int { Buffers.stats().granted }

test "after a raise, a waiting thread doubles at its next visit" with Buffers = new_depot(16) {
  with_both((edit cache, edit _) => {
    _ = allocate(Buffers, edit cache, 40)
    expect cache.capacity() == 4 and visits(Buffers, 0) == 10
    set_allowance(Buffers, 24)
    expect allowance() == 24
      and granted() == 16
      and cache.capacity() == 4
      and visits(Buffers, 0) == 10
    _ = allocate(Buffers, edit cache, 1)
    expect cache.capacity() == 8 and visits(Buffers, 0) == 11 and granted() == 24
  })
}

test "after a raise and a checkpoint, a waiting thread has to pass the threshold again"
    with Buffers = new_depot(16) {
  with_both((edit cache, edit _) => {
    _ = allocate(Buffers, edit cache, 40)
    set_allowance(Buffers, 24)
    cache.checkpoint(Buffers)
    _ = allocate(Buffers, edit cache, 32)
    expect cache.capacity() == 4 and visits(Buffers, 0) == 18
    _ = allocate(Buffers, edit cache, 1)
    expect cache.capacity() == 8
  })
}

test "a lower allowance stops growth sooner" with Buffers = new_depot(1000) {
  (blocks, capacity, visit_count) = each((39, 8, 59), (40, 16, 38), (1000, 32, 32))
  with_both((edit cache, edit _) => {
    _ = allocate(Buffers, edit cache, 40)
    expect cache.capacity() == 8 and granted() == 24
    if blocks != 1000 { set_allowance(Buffers, blocks) }
    _ = allocate(Buffers, edit cache, 400)
    expect cache.capacity() == capacity and visits(Buffers, 0) == visit_count
  })
}

test "nobody gives way to a thread that a raise has made room for" with Buffers = new_depot(40) {
  is_raised = each(true, false)
  with_both((edit early, edit late) => {
    _ = allocate(Buffers, edit early, 120)
    _ = allocate(Buffers, edit late, 40)
    expect early.capacity() == 16 and late.capacity() == 4
    if is_raised { set_allowance(Buffers, 48) }
    early.checkpoint(Buffers)
    expect early.capacity() == if is_raised { 16 } else { 8 }
    _ = allocate(Buffers, edit late, 1)
    expect late.capacity() == 8 and granted() == if is_raised { 48 } else { 32 }
  })
}

test "a thread gives way if a lowering takes a waiting thread's room" with Buffers = new_depot(40) {
  with_both((edit early, edit late) => {
    _ = allocate(Buffers, edit early, 120)
    _ = allocate(Buffers, edit late, 40)
    set_allowance(Buffers, 48)
    set_allowance(Buffers, each(40, 47))
    early.checkpoint(Buffers)
    expect early.capacity() == 8
  })
}

test "an allowance that's too small for a new depot is refused" with Buffers = new_depot(1000) {
  with_both((edit _, edit _) => {
    for blocks in [15, 0, -1, Int.min_value()] {
      expect set_allowance(Buffers, blocks) fails :too_small
      expect allowance() == 1000
    }

    set_allowance(Buffers, 16)
    expect allowance() == 16
  })
}

test "an allowance below what's granted is refused until enough has come back"
    with Buffers = new_depot(1000) {
  with_both((edit cache, edit _) => {
    _ = allocate(Buffers, edit cache, 120)
    before = Buffers.stats()
    expect set_allowance(Buffers, each(16, 39)) fails :below_granted(40)
    expect set_allowance(Buffers, 15) fails :too_small
    expect Buffers.stats() == before

    // The first checkpoint ends a busy period, and the second a quiet one.
    for _ in 0..2 { cache.checkpoint(Buffers) }
    expect set_allowance(Buffers, 23) fails :below_granted(24)
    set_allowance(Buffers, 24)
    _ = allocate(Buffers, edit cache, 400)
    expect cache.capacity() == 8 and granted() == 24
  })
}

test "a refusal says what the allowance has to be" {
  expect "{CannotSetAllowance.too_small}" == "allowance must be at least 2 * min_capacity * threads"
  expect "{CannotSetAllowance.below_granted(40)}"
    == "allowance must be at least the 40 blocks that are granted"
}

test "a raise leaves the limit as it was" with Buffers = new_depot(16) {
  set_limit(Buffers, 6)
  with_both((edit cache, edit _) => {
    for count in 1..=7 { expect (cache.try_allocate(Buffers) is none) == (count == 7) }
    set_allowance(Buffers, 1000)
    expect cache.try_allocate(Buffers) is none
    stats = Buffers.stats()
    expect stats.limit == 6 and stats.total == 6
    expect visits(Buffers, 0) == 4 and stats.threads[0].refusals == 2 and cache.capacity() == 4
  })
}

test "the largest allowance still stops at the largest capacity"
    with Buffers = new_depot(16, max_capacity: 16) {
  with_both((edit cache, edit _) => {
    set_allowance(Buffers, 9_223_372_036_854_775_807)
    _ = allocate(Buffers, edit cache, 1000)
    expect cache.capacity() == 16 and visits(Buffers, 0) == 73 and granted() == 40
  })
}

test "a depot that's changed before any cache opens is like one that was made that way" {
  (first, blocks) = (each(16, 40, 1000), each(16, 39, 40, 1000))
  changed = with Buffers = new_depot(first) {
    set_allowance(Buffers, blocks)
    crowded_day(between_calls: () => {})
  }

  expect changed == with Buffers = new_depot(blocks) {
    crowded_day(between_calls: () => {})
  }
}

test "setting the allowance to what it is changes nothing" {
  blocks = each(16, 39, 40, 1000)
  repeated = with Buffers = new_depot(blocks) {
    crowded_day(between_calls: () => set_allowance(Buffers, blocks))
  }

  expect repeated == with Buffers = new_depot(blocks) {
    crowded_day(between_calls: () => {})
  }
}

// One thread grows, and the other comes late. Returns the statistics after each call.
fn crowded_day<E>(between_calls: fn() fails E) -> List<Stats> {
  var history: List<Stats> = [Buffers.stats()]
  with_both((edit early, edit late) => {
    for call in 1..=400 {
      between_calls()
      if call <= 120 {
        _ = allocate(Buffers, edit early, 1)
      } else {
        _ = allocate(Buffers, edit late, 1)
      }

      if call % 60 == 0 { early.checkpoint(Buffers) }
      history.push(Buffers.stats())
    }
  })

  history
}

test "alternating makes no visit, however often the allowance changes"
    with Buffers = new_depot(1000) {
  with_both((edit cache, edit _) => {
    surge(Buffers, edit cache, 120)
    warm = Buffers.trade_empty.calls.size + Buffers.trade_full.calls.size
    for round in 0..50 {
      block = cache.allocate(Buffers)
      set_allowance(Buffers, granted())
      cache.free(Buffers, block)
      set_allowance(Buffers, 1000 + round)
      if round % 10 == 0 { cache.checkpoint(Buffers) }
    }

    expect Buffers.trade_empty.calls.size + Buffers.trade_full.calls.size == warm
  })
}

test "a lowering that races with a doubling either stops it or is refused" {
  with Buffers = new_depot(24) {
    with_both((edit cache, edit _) => {
      _ = allocate(Buffers, edit cache, 32)
      (_, is_lowered) = simulate(
        only: [],
        () => tasks.all(
          () => { _ = allocate(Buffers, edit cache, 1) },
          () => {
            set_allowance(Buffers, 16) catch :below_granted(24) { return false }
            true
          },
        ),
      )

      expect (allowance(), granted(), cache.capacity())
        == if is_lowered { (16, 16, 4) } else { (24, 24, 8) }
    })
  }
}
