// How a depot keeps its total, and what happens at its limit.
import magazines { Block, Cache, Depot, Settings, trim, with_cache }

locked port Buffers = Depot<8>
locked port Others = Depot<8>

const usual = Settings { threads: 2, allowance: 64, min_capacity: 4, visit_threshold: 8 }

fn allocate(edit cache: Cache<8>, count: Size) -> List<Block<8>> {
  List.filled_by(count, _ => cache.allocate(Buffers))
}

fn free(edit cache: Cache<8>, take blocks: List<Block<8>>) {
  for block in take blocks { cache.free(Buffers, block) }
}

// Allocates `count` blocks, and then frees them all.
fn surge(edit cache: Cache<8>, count: Size) {
  live = allocate(edit cache, count)
  free(edit cache, live)
}

fn total() -> Int { Buffers.stats().total }

fn peak() -> Int { Buffers.stats().peak }

test "a trim lowers the total, and the peak stays" with Buffers = Depot<8>.new(usual) {
  with_cache(Buffers, 0, (edit cache) => {
    surge(edit cache, 20)
    expect total() == 20 and peak() == 20
    expect trim(Buffers, keep: 2) == 10
    expect total() == 10 and peak() == 20
  })
}

test "trimming another depot's blocks lowers the total, but not below 0"
    with Buffers = Depot<8>.new(usual), Others = Depot<8>.new(usual) {
  (count, expected) = each((3, 1), (4, 0), (5, 0))
  foreign =
    with_cache(Others, 0, (edit cache) => List.filled_by(count, _ => cache.allocate(Others)))
  var cache = Cache.open(Buffers, 0) catch _ { panic("thread 0 is free") }
  _ = allocate(edit cache, 4)
  free(edit cache, foreign)
  cache.close(Buffers)
  expect total() == 4
  expect trim(Buffers, keep: 0) == count
  expect total() == expected and peak() == 4
}
