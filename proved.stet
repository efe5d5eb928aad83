// Laws about the calls that reach a locked depot. This file is only here for its proofs, and the
// package's users can't import it.
import ./magazines { Block, Cache, Depot }

const block_size = 512

pub locked port Buffers = Depot<block_size>

spec fn took_no_lock() -> Bool {
  Buffers.trade_empty never called
    and Buffers.trade_full never called
    and Buffers.checkpoint never called
    and Buffers.open never called
    and Buffers.close never called
    and Buffers.remove_surplus never called
    and Buffers.stats never called
}

pub fn allocate_while_holding_a_block(edit cache: Cache<block_size>) -> Block<block_size> {
  require cache.idle_bytes() > 0

  claim took_no_lock() and cache.idle_bytes() == old cache.idle_bytes() - block_size

  cache.allocate(Buffers)
}

pub fn free_while_there_is_room(edit cache: Cache<block_size>, take block: Block<block_size>) {
  require cache.idle_bytes() < 2 * cache.capacity() * block_size

  claim took_no_lock() and cache.idle_bytes() == old cache.idle_bytes() + block_size

  cache.free(Buffers, block)
}

// From any state, only the first allocation can need the depot.
pub fn alternate(edit cache: Cache<block_size>, rounds: Size) {
  claim Buffers.trade_empty.calls.size <= 1 and Buffers.trade_full never called
  claim if old cache.idle_bytes() > 0 { took_no_lock() }

  for round in 0..rounds {
    invariant if round > 0 or old cache.idle_bytes() > 0 { cache.idle_bytes() > 0 }

    block = cache.allocate(Buffers)
    cache.free(Buffers, block)
  }
}

// From any state, only the first free can need the depot.
pub fn alternate_freeing_first(
  edit cache: Cache<block_size>,
  take first: Block<block_size>,
  rounds: Size,
) {
  claim Buffers.trade_full.calls.size <= 1 and Buffers.trade_empty never called

  var block = first
  for round in 0..rounds {
    invariant if round > 0 { cache.idle_bytes() < 2 * cache.capacity() * block_size }

    cache.free(Buffers, block)
    block = cache.allocate(Buffers)
  }
}
