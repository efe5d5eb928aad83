// Laws about the calls that reach a locked depot. This file is only here for its proofs, and the
// package's users can't import it.
part laws/watched, laws/program, laws/terms, laws/limited, laws/sizes

import tasks
import ./account { Ticket }
import ./allowance { fits_under, need_below }
import ./block { Magazine }
import ./magazines {
  BadSettings, Block, Cache, CannotOpen, CannotSetAllowance, Depot, Limit, Settings, Stats,
}
import ./memo { Memo }
import ./meter { Meter }
import ./pair { Pair }
import ./stock { Stock, blocks_in }

// A port is made for one size. slow/sizes.sh proves these laws again at others.
const block_size = 512

pub locked port Buffers = Depot<block_size>

// An allocation takes the lock once if the thread has no free block, and otherwise not at all.
pub fn allocate(edit cache: Cache<block_size>) -> Block<block_size> {
  claim never uses Buffers except [Buffers.trade_empty]
  claim Buffers.trade_empty.calls.size == Int(old cache.is_empty())

  cache.allocate(Buffers)
}

// So does a try. A thread that has free blocks is refused just if they're all within its excess.
pub fn try_allocate(edit cache: Cache<block_size>) -> Block<block_size>? {
  claim never uses Buffers except [Buffers.trade_empty]
  claim Buffers.trade_empty.calls.size == Int(old cache.is_empty())
  claim if not old cache.is_empty() {
    (result is not none) == ((old cache.blocks()).size > old cache.noted_excess())
  }

  cache.try_allocate(Buffers)
}

// A free takes the lock once if the thread has no space, and otherwise not at all.
pub fn free(edit cache: Cache<block_size>, take block: Block<block_size>) {
  claim never uses Buffers except [Buffers.trade_full]
  claim Buffers.trade_full.calls.size == Int(old cache.is_full())

  cache.free(Buffers, block)
}

pub data Problem { code: Int }

// This has no claims of its own. It's here so that those of `Cache.try_with_block` are proved for
// any work. Stet proves a generic function only for the closures that it's called with, and this
// calls it with one about which nothing is known, except that it may fail.
pub fn lend(
  edit cache: Cache<block_size>,
  work: fn(edit Cache<block_size>, edit [u8; block_size]) -> Int fails Problem,
) -> Int? fails Problem {
  cache.try_with_block(Buffers, work)
}

// From any state, only the first allocation can need the depot.
pub fn alternate(edit cache: Cache<block_size>, rounds: Size) {
  claim never uses Buffers except [Buffers.trade_empty, Buffers.trade_full]
  claim Buffers.trade_empty.calls.size == Int(rounds > 0 and old cache.is_empty())
  claim Buffers.trade_full never called

  for round in 0..rounds {
    invariant cache.is_empty() == (round == 0 and old cache.is_empty())
    invariant Buffers.trade_empty.calls.size == Int(round > 0 and old cache.is_empty())

    block = cache.allocate(Buffers)
    cache.free(Buffers, block)
  }
}

// From any state, only the first free can need the depot.
pub fn alternate_freeing_first(
  edit cache: Cache<block_size>,
  take first: Block<block_size>,
  rounds: Size,
) {
  claim never uses Buffers except [Buffers.trade_empty, Buffers.trade_full]
  claim Buffers.trade_full.calls.size == Int(rounds > 0 and old cache.is_full())
  claim Buffers.trade_empty never called

  var block = first
  for round in 0..rounds {
    invariant cache.is_full() == (round == 0 and old cache.is_full())
    invariant Buffers.trade_full.calls.size == Int(round > 0 and old cache.is_full())

    cache.free(Buffers, block)
    block = cache.allocate(Buffers)
  }
}

// Once a thread has a free block, as it does after any free, it can alternate either kind of
// allocation with a free. It never needs the depot, and is never refused if it holds more than its
// noted excess. Returns how many tries were refused.
pub fn alternate_with_tries(edit cache: Cache<block_size>, are_tries: [Bool]) -> Int {
  proved require not cache.is_empty(), cache.refusals() + are_tries.size <= Int.max_value()

  claim never panics
  claim never uses Buffers except [Buffers.trade_empty, Buffers.trade_full]
  claim Buffers.trade_empty never called and Buffers.trade_full never called
  claim if (old cache.blocks()).size > old cache.noted_excess() { result == 0 }

  var refused = 0
  for round, is_try in are_tries {
    invariant cache.blocks().size == (old cache.blocks()).size
    invariant cache.noted_excess() == old cache.noted_excess()
    invariant 0 <= refused <= round and cache.refusals() == old cache.refusals() + refused

    got = if is_try { cache.try_allocate(Buffers) } else { some(cache.allocate(Buffers)) }
    if take got is some(block) { cache.free(Buffers, block) } else { refused += 1 }
  }

  refused
}

// However often the allowance changes, a thread that has a free block alternates with no visit.
// Each change takes the lock once.
pub fn alternate_through_changes(edit cache: Cache<block_size>, allowances: [Int]) {
  proved require not cache.is_empty()

  claim never uses Buffers except [
    Buffers.trade_empty,
    Buffers.trade_full,
    Buffers.change_allowance,
  ]
  claim Buffers.trade_empty never called and Buffers.trade_full never called
  claim Buffers.change_allowance.calls.size == 2 * allowances.size

  for round, blocks in allowances {
    invariant not cache.is_empty() and Buffers.change_allowance.calls.size == 2 * round

    magazines.set_allowance(Buffers, blocks) catch _ {}
    block = cache.allocate(Buffers)
    magazines.set_allowance(Buffers, blocks) catch _ {}
    cache.free(Buffers, block)
  }
}

// Changing a new depot's allowance gives the very depot that would have been made with it, and is
// refused just if that couldn't have been made. So this covers any number of changes.
pub fn change_before_opening(settings: Settings, blocks: Int) -> ProofOnly<Bool> fails BadSettings {
  claim succeeds == (settings.problem() is none)
  claim if succeeds { result }

  var changed = WatchedDepot.new(settings)
  has_worked = with Buffers = edit changed { is_allowance_set(blocks) }
  made = Depot<block_size>.new(Settings { ..settings, allowance: blocks }) catch _ {
    return proof_only(not has_worked)
  }

  proof_only(has_worked and identical(changed.depot, made))
}

fn is_allowance_set(blocks: Int) -> Bool {
  magazines.set_allowance(Buffers, blocks) catch _ { return false }
  true
}
