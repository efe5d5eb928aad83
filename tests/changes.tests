// Raising and lowering the allowance while a depot is in use.
import magazines {
  Cache, CannotSetAllowance, Depot, Settings, set_allowance, set_limit, with_cache,
}

locked port Buffers = Depot<8>

fn new_depot(allowance: Int, max_capacity: Int = 1024) -> Depot<8> {
  Depot<8>.new(Settings {
    threads: 2,
    allowance,
    min_capacity: 4,
    max_capacity,
    visit_threshold: 8,
  })
}

fn with_both<E>(work: fn(edit Cache<8>, edit Cache<8>) fails E) {
  with_cache(Buffers, 0, (edit first) => {
    with_cache(Buffers, 1, (edit second) => work(edit first, edit second))
  })
}

// The blocks are never freed.
fn allocate(edit cache: Cache<8>, count: Int) {
  for _ in 0..count { _ = cache.allocate(Buffers) }
}

fn visits(thread: Int) -> Int { Buffers.stats().threads[thread].depot_visits }

fn allowance() -> Int { Buffers.stats().allowance }

fn granted() -> Int { Buffers.stats().granted }

test "after a raise, a waiting thread doubles at its next visit" with Buffers = new_depot(16) {
  with_both((edit cache, edit _) => {
    allocate(edit cache, 40)
    expect cache.capacity() == 4 and visits(0) == 10
    set_allowance(Buffers, 24)
    expect allowance() == 24 and granted() == 16 and cache.capacity() == 4 and visits(0) == 10
    allocate(edit cache, 1)
    expect cache.capacity() == 8 and visits(0) == 11 and granted() == 24
  })
}

test "after a raise and a checkpoint, a waiting thread has to pass the threshold again"
    with Buffers = new_depot(16) {
  with_both((edit cache, edit _) => {
    allocate(edit cache, 40)
    set_allowance(Buffers, 24)
    cache.checkpoint(Buffers)
    allocate(edit cache, 32)
    expect cache.capacity() == 4 and visits(0) == 18
    allocate(edit cache, 1)
    expect cache.capacity() == 8
  })
}

test "a lower allowance stops growth sooner" with Buffers = new_depot(1000) {
  (blocks, capacity, visit_count) = each((39, 8, 59), (40, 16, 38), (1000, 32, 32))
  with_both((edit cache, edit _) => {
    allocate(edit cache, 40)
    expect cache.capacity() == 8 and granted() == 24
    if blocks != 1000 { set_allowance(Buffers, blocks) }
    allocate(edit cache, 400)
    expect cache.capacity() == capacity and visits(0) == visit_count
  })
}

test "nobody gives way to a thread that a raise has made room for" with Buffers = new_depot(40) {
  is_raised = each(true, false)
  with_both((edit early, edit late) => {
    allocate(edit early, 120)
    allocate(edit late, 40)
    expect early.capacity() == 16 and late.capacity() == 4
    if is_raised { set_allowance(Buffers, 48) }
    early.checkpoint(Buffers)
    expect early.capacity() == if is_raised { 16 } else { 8 }
    allocate(edit late, 1)
    expect late.capacity() == 8 and granted() == if is_raised { 48 } else { 32 }
  })
}

test "a thread gives way if a lowering takes a waiting thread's room" with Buffers = new_depot(40) {
  with_both((edit early, edit late) => {
    allocate(edit early, 120)
    allocate(edit late, 40)
    set_allowance(Buffers, 48)
    set_allowance(Buffers, each(40, 47))
    early.checkpoint(Buffers)
    expect early.capacity() == 8
  })
}

test "an allowance that's too small for a new depot is refused" with Buffers = new_depot(1000) {
  with_both((edit _, edit _) => {
    for blocks in [15, 0, -1, Int.min_value()] {
      expect set_allowance(Buffers, blocks) fails :too_small
      expect allowance() == 1000
    }

    set_allowance(Buffers, 16)
    expect allowance() == 16
  })
}

test "an allowance below what's granted is refused until enough has come back"
    with Buffers = new_depot(1000) {
  with_both((edit cache, edit _) => {
    allocate(edit cache, 120)
    before = Buffers.stats()
    expect set_allowance(Buffers, each(16, 39)) fails :below_granted(40)
    expect set_allowance(Buffers, 15) fails :too_small
    expect Buffers.stats() == before

    // The first checkpoint ends a busy period, and the second a quiet one.
    for _ in 0..2 { cache.checkpoint(Buffers) }
    expect set_allowance(Buffers, 23) fails :below_granted(24)
    set_allowance(Buffers, 24)
    allocate(edit cache, 400)
    expect cache.capacity() == 8 and granted() == 24
  })
}

test "a refusal says what the allowance has to be" {
  expect "{CannotSetAllowance.too_small}" == "allowance must be at least 2 * min_capacity * threads"
  expect "{CannotSetAllowance.below_granted(40)}"
    == "allowance must be at least the 40 blocks that are granted"
}

test "a raise leaves the limit as it was" with Buffers = new_depot(16) {
  set_limit(Buffers, 6)
  with_both((edit cache, edit _) => {
    for count in 1..=7 { expect (cache.try_allocate(Buffers) is none) == (count == 7) }
    set_allowance(Buffers, 1000)
    expect cache.try_allocate(Buffers) is none
    stats = Buffers.stats()
    expect stats.limit == 6 and stats.total == 6
    expect visits(0) == 4 and stats.threads[0].refusals == 2 and cache.capacity() == 4
  })
}

test "the largest allowance still stops at the largest capacity"
    with Buffers = new_depot(16, max_capacity: 16) {
  with_both((edit cache, edit _) => {
    set_allowance(Buffers, 9_223_372_036_854_775_807)
    allocate(edit cache, 1000)
    expect cache.capacity() == 16 and visits(0) == 73 and granted() == 40
  })
}
