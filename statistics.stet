// What a depot reports about itself and its threads.
import ./meter { Limit }

pub data ThreadStats {
  is_open: Bool,
  // How many blocks each of its two magazines can hold.
  capacity: Int,
  // The allocations, tries and frees that took the lock, in all the caches that it has opened.
  depot_visits: Int,
  // The tries that got no block, in all those caches too. One that took no lock shows after the
  // thread's next visit, checkpoint or close, and may never show if its work is stopped first.
  refusals: Int,
  // What its magazines held just after its latest visit or checkpoint. The depot can't see the
  // calls in between, since they take no lock, so use `Cache.idle_bytes` for the amount right now.
  idle_bytes: Int,
}

pub data Stats {
  // There's one for each thread, in the order of their numbers.
  threads: List<ThreadStats>,
  // The most that can be granted, in blocks.
  allowance: Int,
  // How many blocks all threads' magazines can hold together.
  granted: Int,
  depot_idle_bytes: Int,
  // How many blocks have ever been taken from the system's heap.
  blocks_made: Int,
  // In blocks, as `set_limit` last set it.
  limit: Limit?,
  // It rises for each block that's made, and falls for each that the depot gives back to the heap
  // or writes off, but never below 0.
  total: Int,
  // The highest total so far.
  peak: Int,
  // How far the total has ever fallen because stopped caches were taken back. It alone has a
  // default because it was added later, and programs that build a Stats without it still have to
  // compile.
  written_off: Int = 0,
}
