// Real threads surge and go quiet while they all keep changing the allowance. It panics if a rule
// is broken.
import cores
import magazines { Cache, Depot, Settings, set_allowance, with_cache }
import random
import ./helpers { ensure }

const block_size = 64
const threads = 8
const rounds = 20_000
const smallest_allowance = 2 * 8 * threads

locked port Buffers = Depot<block_size>

// Returns false if it's refused.
fn change_to(blocks: Int) -> Bool {
  set_allowance(Buffers, blocks) catch reason {
    match reason {
      :too_small => ensure(blocks < smallest_allowance, "a new depot would refuse it too")
      :below_granted(granted) => ensure(smallest_allowance <= blocks < granted, "more is granted")
    }

    return false
  }

  true
}

// Returns how many of its changes worked.
fn work(edit cache: Cache<block_size>, thread: Int) -> Int {
  var rng = random.new(u64(thread)), changes = 0
  for round in 0..rounds {
    is_surge = (round / 100 + thread) % 3 == 0
    live =
      List.filled_by(1 + rng.below(if is_surge { 1000 } else { 4 }), _ => cache.allocate(Buffers))
    if change_to(rng.below(2000)) { changes += 1 }
    for block in take live { cache.free(Buffers, block) }
    if round % 4 == 0 { cache.checkpoint(Buffers) }

    stats = Buffers.stats()
    ensure(stats.threads[thread].capacity == cache.capacity(), "the books have the real capacity")
    granted = stats.threads.sum(each => 2 * each.capacity)
    ensure(granted <= stats.allowance, "capacity stays within the allowance")
  }

  changes
}

fn main() {
  with Buffers = Depot<block_size>.new(Settings { threads, allowance: smallest_allowance }) {
    changes = cores.map(
      List.filled_by(threads, thread => thread),
      thread => with_cache(Buffers, thread, (edit cache) => work(edit cache, thread)),
    )

    stats = Buffers.stats()
    ensure(0 < changes.sum() < threads * rounds, "some changes work, and some are refused")
    ensure(stats.depot_idle_bytes == stats.blocks_made * block_size, "every block comes back")
    ensure(change_to(smallest_allowance), "all capacity comes back")
    Console.print("{changes.sum()} of {threads * rounds} changes worked")
  }
}
