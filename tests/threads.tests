// Several threads at once, in many orders, and the ways that a caller can misuse a depot.
import cores
import magazines { Block, Cache, Depot, Settings, with_cache }
import sim
import tasks

locked port Buffers = Depot<8>
locked port Others = Depot<8>
locked port Wire = Handoff { put, drain }

// Carries live blocks from one thread to another.
type Handoff { blocks: List<Block<8>> = [] }

fn Handoff.put(edit self, take blocks: List<Block<8>>) { @blocks.append(blocks) }

fn Handoff.drain(edit self) -> List<Block<8>> { @blocks.take() }

// There's enough for just one of the three threads to grow at a time.
const tight = Settings { threads: 3, allowance: 8, min_capacity: 1, visit_threshold: 1 }

// The first byte of a block says whether it's live.
fn trade_with_others(edit cache: Cache<8>) {
  var sent = List.filled_by(5, _ => cache.allocate(Buffers))
  for edit block in sent {
    expect block.bytes()[0] == 0
    block.bytes()[0] = 1
  }

  Wire.put(sent)
  expect Buffers.stats().threads.sum(thread => 2 * thread.capacity) <= 8

  var received = Wire.drain()
  for edit block in received {
    expect block.bytes()[0] == 1
    block.bytes()[0] = 0
  }

  for block in take received { cache.free(Buffers, block) }
  for _ in 0..2 { cache.checkpoint(Buffers) }
  expect cache.idle_bytes() <= 8 * 2 * cache.capacity()
}

test "threads that free each other's blocks lose none, and stay within the allowance" {
  with Buffers = Depot<8>.new(tight), Wire = Handoff {} {
    _ = simulate(only: [], () => cores.map([0, 1, 2], thread => {
      with_cache(Buffers, thread, trade_with_others)
    }))

    stats = Buffers.stats()
    expect stats.blocks_made >= 5 and stats.depot_idle_bytes == 8 * stats.blocks_made
    expect stats.granted == 6
    expect stats.threads.sum(thread => thread.depot_visits)
      == Buffers.trade_empty.calls.size + Buffers.trade_full.calls.size
  }
}

test "a cache that's given the wrong depot panics" {
  sim.allow_panics(1)
  expect tasks.isolated(() => {
    with Buffers = Depot<8>.new(tight), Others = Depot<8>.new(tight) {
      with_cache(Buffers, 0, (edit cache) => { _ = cache.allocate(Others) })
    }
  }) fails tasks.StopReport(_)
}
