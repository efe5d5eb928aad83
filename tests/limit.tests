// How a depot keeps its total, and what happens at its limit.
import magazines { Block, Cache, Depot, Settings, set_limit, trim, with_cache }

locked port Buffers = Depot<8>
locked port Others = Depot<8>

const usual = Settings { threads: 2, allowance: 64, min_capacity: 4, visit_threshold: 8 }

fn allocate(edit cache: Cache<8>, count: Size) -> List<Block<8>> {
  List.filled_by(count, _ => cache.allocate(Buffers))
}

fn free(edit cache: Cache<8>, take blocks: List<Block<8>>) {
  for block in take blocks { cache.free(Buffers, block) }
}

// Allocates `count` blocks, and then frees them all.
fn surge(edit cache: Cache<8>, count: Size) {
  live = allocate(edit cache, count)
  free(edit cache, live)
}

fn held(cache: Cache<8>) -> Int { cache.idle_bytes() / 8 }

fn in_depot() -> Int { Buffers.stats().depot_idle_bytes / 8 }

fn visits(thread: Int) -> Int { Buffers.stats().threads[thread].depot_visits }

fn total() -> Int { Buffers.stats().total }

fn peak() -> Int { Buffers.stats().peak }

test "a trim lowers the total, and the peak stays" with Buffers = Depot<8>.new(usual) {
  with_cache(Buffers, 0, (edit cache) => {
    surge(edit cache, 20)
    expect total() == 20 and peak() == 20
    expect trim(Buffers, keep: 2) == 10
    expect total() == 10 and peak() == 20
  })
}

test "trimming another depot's blocks lowers the total, but not below 0"
    with Buffers = Depot<8>.new(usual), Others = Depot<8>.new(usual) {
  (count, expected) = each((3, 1), (4, 0), (5, 0))
  foreign =
    with_cache(Others, 0, (edit cache) => List.filled_by(count, _ => cache.allocate(Others)))
  var cache = Cache.open(Buffers, 0) catch _ { panic("thread 0 is free") }
  _ = allocate(edit cache, 4)
  free(edit cache, foreign)
  cache.close(Buffers)
  expect total() == 4
  expect trim(Buffers, keep: 0) == count
  expect total() == expected and peak() == 4
}

test "a limit can be set and lifted without a cache" with Buffers = Depot<8>.new(usual) {
  expect Buffers.stats().limit is none
  limit = each(0, 6, Int.max_value())
  set_limit(Buffers, limit)
  expect Buffers.stats().limit == limit
  set_limit(Buffers, none)
  expect Buffers.stats().limit is none and visits(0) == 0 and visits(1) == 0
}

test "lowering the limit gives idle blocks back to the heap" with Buffers = Depot<8>.new(usual) {
  with_cache(Buffers, 0, (edit cache) => {
    surge(edit cache, 20)
    expect held(cache) == 8 and in_depot() == 12
    set_limit(Buffers, 10)
    expect in_depot() == 2 and total() == 10
    set_limit(Buffers, 5)
    expect in_depot() == 0 and total() == 8
  })
}

test "blocks that a free or a close brings go to the heap, until the total is at the limit"
    with Buffers = Depot<8>.new(usual) {
  with_cache(Buffers, 0, (edit cache) => {
    live = allocate(edit cache, 20)
    set_limit(Buffers, 3)
    free(edit cache, live)
    expect held(cache) == 8 and in_depot() == 0 and total() == 8
  })

  expect in_depot() == 3 and total() == 3
}

test "a visit takes the depot's blocks first, and makes only what the limit allows"
    with Buffers = Depot<8>.new(usual) {
  _live = with_cache(Buffers, 1, (edit cache) => allocate(edit cache, 3))
  (limit, expected) = each((4, 4), (5, 5), (7, 7), (Int.max_value(), 7))
  set_limit(Buffers, limit)
  with_cache(Buffers, 0, (edit cache) => {
    _ = cache.allocate(Buffers)
    expect total() == expected and held(cache) == expected - 4 and in_depot() == 0
  })
}

test "a dry visit makes one block, and doesn't keep its thread from being quiet"
    with Buffers = Depot<8>.new(Settings { ..usual, visit_threshold: 0 }) {
  with_cache(Buffers, 0, (edit cache) => {
    _ = allocate(edit cache, 8)
    cache.checkpoint(Buffers)
    set_limit(Buffers, 8)
    _ = allocate(edit cache, 20)
    expect total() == 28 and visits(0) == 21 and held(cache) == 0 and cache.capacity() == 8
    cache.checkpoint(Buffers)
    expect cache.capacity() == 4
  })
}
