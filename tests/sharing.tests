// How busy threads share an allowance that's too small for them all.
import cores
import magazines { Cache, Depot, Settings, set_limit, with_cache }
import tasks
import ./helpers { allocate, held, visits }

locked port Buffers = Depot<8>

// There's enough for just one of the two threads to grow, to 8.
const one_grows_to_8 = Settings { threads: 2, allowance: 18, min_capacity: 1, visit_threshold: 0 }

// Thread 0 takes all that it can, and then thread 1 earns a doubling that it has to wait for.
fn with_latecomer(work: fn(edit Cache<8>, edit Cache<8>)) {
  with_cache(Buffers, 0, (edit early) => with_cache(Buffers, 1, (edit late) => {
    _ = allocate(Buffers, edit early, 7)
    _ = allocate(Buffers, edit late, 1)
    expect early.capacity() == 8 and held(early) == 7 and late.capacity() == 1
    work(edit early, edit late)
  }))
}

test "a busy thread gives way to a latecomer" with Buffers = Depot<8>.new(one_grows_to_8) {
  with_latecomer((edit early, edit _) => {
    early.checkpoint(Buffers)
    expect early.capacity() == 4 and held(early) == 4
    expect Buffers.stats().depot_idle_bytes == 3 * 8 and Buffers.stats().granted == 10
  })
}

test "a thread that has given way can't snatch the room back, and needn't give more"
    with Buffers = Depot<8>.new(one_grows_to_8) {
  with_latecomer((edit early, edit _) => {
    early.checkpoint(Buffers)
    before = visits(Buffers, 0)
    _ = allocate(Buffers, edit early, 5)
    expect visits(Buffers, 0) == before + 1 and early.capacity() == 4
    early.checkpoint(Buffers)
    expect early.capacity() == 4
  })
}

test "a latecomer catches up, and equals don't give way"
    with Buffers = Depot<8>.new(one_grows_to_8) {
  with_latecomer((edit early, edit late) => {
    early.checkpoint(Buffers)
    _ = allocate(Buffers, edit late, 3)
    expect late.capacity() == 4
    _ = allocate(Buffers, edit early, 5)
    early.checkpoint(Buffers)
    _ = allocate(Buffers, edit late, 5)
    late.checkpoint(Buffers)
    expect early.capacity() == 4 and late.capacity() == 4 and Buffers.stats().granted == 16
  })
}

test "a wait outlasts a checkpoint that ends a busy period"
    with Buffers = Depot<8>.new(one_grows_to_8) {
  with_latecomer((edit early, edit late) => {
    late.checkpoint(Buffers)
    early.checkpoint(Buffers)
    expect early.capacity() == 4
  })
}

test "nobody gives way to a thread that has gone quiet"
    with Buffers = Depot<8>.new(one_grows_to_8) {
  with_latecomer((edit early, edit late) => {
    for _ in 0..2 { late.checkpoint(Buffers) }
    early.checkpoint(Buffers)
    expect early.capacity() == 8 and held(early) == 7
  })
}

test "nobody gives way to a thread that has closed" with Buffers = Depot<8>.new(one_grows_to_8) {
  with_cache(Buffers, 0, (edit early) => {
    _ = allocate(Buffers, edit early, 7)
    with_cache(Buffers, 1, (edit late) => { _ = allocate(Buffers, edit late, 1) })
    early.checkpoint(Buffers)
    expect early.capacity() == 8 and held(early) == 7
  })
}

test "a dry visit doesn't start a wait" with Buffers = Depot<8>.new(one_grows_to_8) {
  with_cache(Buffers, 0, (edit early) => with_cache(Buffers, 1, (edit late) => {
    _ = allocate(Buffers, edit early, 16)
    set_limit(Buffers, 16)
    _ = allocate(Buffers, edit late, 9)
    set_limit(Buffers, none)
    early.checkpoint(Buffers)
    expect early.capacity() == 8
  }))
}

test "a dry visit doesn't end a wait, even if there's room"
    with Buffers = Depot<8>.new(one_grows_to_8) {
  with_latecomer((edit early, edit late) => {
    _ = allocate(Buffers, edit early, 9)
    early.checkpoint(Buffers)
    set_limit(Buffers, 16)
    _ = allocate(Buffers, edit late, 9)
    set_limit(Buffers, none)
    _ = allocate(Buffers, edit early, 5)
    expect late.capacity() == 1 and early.capacity() == 4
  })
}

test "a thread that has given way is halved again if it's quiet"
    with Buffers = Depot<8>.new(one_grows_to_8) {
  with_latecomer((edit early, edit late) => {
    late.checkpoint(Buffers)
    for capacity in [4, 2] {
      early.checkpoint(Buffers)
      expect early.capacity() == capacity
    }

    expect late.capacity() == 1
  })
}

test "giving way keeps the newest blocks, and costs an alternating thread no visit"
    with Buffers = Depot<8>.new(one_grows_to_8) {
  with_latecomer((edit early, edit _) => {
    var live = allocate(Buffers, edit early, 23)
    for number, edit block in live { block.bytes()[0] = u8(number + 1) }
    freed = each(1..=16)
    for _ in 0..freed { early.free(Buffers, live.remove(0)) }
    expect held(early) == freed

    is_midway = each(false, true)
    before = visits(Buffers, 0)
    for round in 0..3 {
      block = early.allocate(Buffers)
      expect block.bytes()[0] == freed
      if round == 0 and is_midway { early.checkpoint(Buffers) }
      early.free(Buffers, block)
      if round == 0 and not is_midway { early.checkpoint(Buffers) }
    }

    expect early.capacity() == 4 and visits(Buffers, 0) == before
  })
}

test "threads that act at the same time give way only once, and leave the latecomer its room" {
  with Buffers = Depot<8>.new(Settings { ..one_grows_to_8, threads: 3, max_capacity: 4 }) {
    // The sleeps only separate the stages. Within each, the threads' calls come in any order.
    capacities = simulate(only: [], () => cores.map([0, 1, 2], thread => {
      with_cache(Buffers, thread, (edit cache) => {
        is_late = thread == 2
        if not is_late { _ = allocate(Buffers, edit cache, 3) }
        _ = tasks.sleep(1h)
        if is_late { _ = allocate(Buffers, edit cache, 1) }
        _ = tasks.sleep(1h)
        if not is_late {
          cache.checkpoint(Buffers)
          _ = allocate(Buffers, edit cache, 9)
        }

        _ = tasks.sleep(1h)
        _ = allocate(Buffers, edit cache, 9)
        _ = tasks.sleep(1h)
        cache.capacity()
      })
    }))

    expect capacities[..2].sorted() == [2, 4] and capacities[2] == 2
  }
}
