import ./tests/helpers { allocate, free, open, surge }

locked port Buffers = Depot<16>

fn new_depot(threads: Int = 2) -> Depot<16> {
  Depot<16>.new(Settings { threads, allowance: 8 * threads, min_capacity: 4 })
}

// Counts the calls that really reached the lock, and not what the depot says about them.
fn trades() -> Int {
  Buffers.trade_empty.calls.size + Buffers.trade_full.calls.size
}

test "a new block is zeroed, and a freed one is the next to be used" with Buffers = new_depot() {
  with_cache(Buffers, 0, (edit cache) => {
    var buffer = cache.allocate(Buffers)
    expect buffer.bytes() == [u8(0); 16]
    buffer.bytes()[15] = 7
    cache.free(Buffers, buffer)
    expect cache.allocate(Buffers).bytes()[15] == 7
  })
}

test "one visit serves a whole magazine of allocations" with Buffers = new_depot() {
  with_cache(Buffers, 0, (edit cache) => {
    for count in 1..=20 {
      _ = cache.allocate(Buffers)
      expect trades() == count.ceil_div(4)
    }
  })
}

test "alternating never visits the depot, however full the magazines are"
    with Buffers = new_depot() {
  with_cache(Buffers, 0, (edit cache) => {
    var live = allocate(Buffers, edit cache, 20)
    for _ in 0..each(0..20) { cache.free(Buffers, live.remove(0)) }
    frees_first = each(false, true)
    var warm = 0
    for round in 0..50 {
      if frees_first { cache.free(Buffers, live.remove(0)) }
      live.push(cache.allocate(Buffers))
      if not frees_first { cache.free(Buffers, live.remove(0)) }
      if round == 0 { warm = trades() }
    }

    expect trades() == warm
  })
}

test "a closed cache's blocks go to the next thread" with Buffers = new_depot() {
  var buffer = with_cache(Buffers, 0, (edit cache) => cache.allocate(Buffers))
  buffer.bytes()[0] = 9
  var other = open(Buffers, 1)
  other.free(Buffers, buffer)
  other.close(Buffers)
  expect with_cache(Buffers, 0, (edit cache) => cache.allocate(Buffers)).bytes()[0] == 9
}

data Declined {}

test "a cache is closed when its work fails" with Buffers = new_depot() {
  expect with_cache(Buffers, 0, (edit _) => { fail Declined {} }) fails Declined {}
  expect with_cache(Buffers, 0, (edit _) => 1) == 1
}

test "a thread can't open a second cache" with Buffers = new_depot() {
  with_cache(Buffers, 0, (edit _) => {
    expect with_cache(Buffers, 0, (edit _) => 1) fails :already_open
  })
}

fn roomy_depot() -> Depot<16> {
  Depot<16>.new(Settings { threads: 2, allowance: 1000, min_capacity: 4, visit_threshold: 2 })
}

test "surges earn magazines that are large enough to absorb them" with Buffers = roomy_depot() {
  with_cache(Buffers, 0, (edit cache) => {
    for _ in 0..10 { surge(Buffers, edit cache, 100) }
    expect cache.capacity() == 64
    warm = trades()
    surge(Buffers, edit cache, 100)
    expect trades() == warm
  })
}

test "a thread that only frees earns larger magazines too" with Buffers = roomy_depot() {
  live = with_cache(Buffers, 0, (edit cache) => allocate(Buffers, edit cache, 17))
  var cache = open(Buffers, 1)
  free(Buffers, edit cache, live)
  expect cache.capacity() == 8
  cache.close(Buffers)
}

test "capacity moves from a thread that has gone quiet to a busy one" {
  settings = Settings { threads: 2, allowance: 72, min_capacity: 4, visit_threshold: 2 }
  with Buffers = Depot<16>.new(settings) {
    with_cache(Buffers, 0, (edit morning) => with_cache(Buffers, 1, (edit evening) => {
      surge(Buffers, edit morning, 500)
      morning.checkpoint(Buffers)
      surge(Buffers, edit evening, 500)
      expect morning.capacity() == 32 and evening.capacity() == 4

      for capacity in [16, 8, 4, 4] {
        morning.checkpoint(Buffers)
        expect morning.capacity() == capacity
      }

      surge(Buffers, edit evening, 500)
      expect evening.capacity() == 32
    }))
  }
}

test "alternating needs no visit even as checkpoints shrink the magazines"
    with Buffers = roomy_depot() {
  with_cache(Buffers, 0, (edit cache) => {
    surge(Buffers, edit cache, each(100..130))
    is_midway = each(false, true)
    warm = trades()
    for _ in 0..8 {
      buffer = cache.allocate(Buffers)
      if is_midway { cache.checkpoint(Buffers) }
      cache.free(Buffers, buffer)
      if not is_midway { cache.checkpoint(Buffers) }
    }

    expect trades() == warm and cache.capacity() == 4
  })
}

test "statistics show each thread's visits and idle bytes" with Buffers = new_depot() {
  with_cache(Buffers, 1, (edit cache) => {
    surge(Buffers, edit cache, 10)
    expect trades() == 4 and cache.idle_bytes() == 8 * 16
    expect Buffers.stats().threads[1].idle_bytes == 5 * 16  // That was at the fourth visit.
    cache.checkpoint(Buffers)
    expect Buffers.stats() == Stats {
      threads: [
        ThreadStats { is_open: false, capacity: 4, depot_visits: 0, refusals: 0, idle_bytes: 0 },
        ThreadStats {
          is_open: true,
          capacity: 4,
          depot_visits: 4,
          refusals: 0,
          idle_bytes: 8 * 16,
        },
      ],
      allowance: 16,
      granted: 16,
      depot_idle_bytes: 4 * 16,
      blocks_made: 12,
      limit: none,
      total: 12,
      peak: 12,
    }
  })

  stats = Buffers.stats()
  expect stats.threads[1]
    == ThreadStats { is_open: false, capacity: 4, depot_visits: 4, refusals: 0, idle_bytes: 0 }
  expect stats.depot_idle_bytes == 12 * 16
}

test "trimming releases only the depot's blocks, apart from those that it's told to keep"
    with Buffers = new_depot() {
  with_cache(Buffers, 0, (edit cache) => {
    surge(Buffers, edit cache, 40)
    expect trim(Buffers, keep: 32) == 0
    expect trim(Buffers, keep: 5) == 27
    expect Buffers.stats().depot_idle_bytes == 5 * 16 and cache.idle_bytes() == 8 * 16
    surge(Buffers, edit cache, 12)
    expect Buffers.stats().blocks_made == 40
  })
}

locked port Tokens = Depot<0>

test "blocks with no bytes to prefetch are allocated like any others" {
  with Tokens = Depot<0>.new(Settings { threads: 1, allowance: 200, min_capacity: 100 }) {
    with_cache(Tokens, 0, (edit cache) => { surge(Tokens, edit cache, 250) })

    expect Tokens.stats().blocks_made == 300 and trim(Tokens, keep: 0) == 300
  }
}
