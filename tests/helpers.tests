// What the tests share. A port is made for one block size, so each helper is given the depot.
import magazines { Block, Cache, Depot, Settings }

// Two threads with plenty of allowance, and every other setting at its default.
pub const usual = Settings { threads: 2, allowance: 4096 }

// A test can't pass on a failure while it holds a cache, since that has to be closed.
pub fn open<n>(depot: port Depot<n>, thread: Int) -> Cache<n> {
  Cache.open(depot, thread) catch e { panic("couldn't open a cache: {e}") }
}

pub fn open_all<n>(depot: port Depot<n>, threads: Int) -> List<Cache<n>> {
  var caches = List<Cache<n>>()
  for thread in 0..threads { caches.push(open(depot, thread)) }
  caches
}

pub fn allocate<n>(depot: port Depot<n>, edit cache: Cache<n>, count: Size) -> List<Block<n>> {
  List.filled_by(count, _ => cache.allocate(depot))
}

pub fn free<n>(depot: port Depot<n>, edit cache: Cache<n>, take blocks: List<Block<n>>) {
  for block in take blocks { cache.free(depot, block) }
}

// Allocates `count` blocks, and then frees them all.
pub fn surge<n>(depot: port Depot<n>, edit cache: Cache<n>, count: Size) {
  live = allocate(depot, edit cache, count)
  free(depot, edit cache, live)
}

// How many free blocks the cache has.
pub fn held<n>(cache: Cache<n>) -> Int { cache.idle_bytes() / n }

pub fn in_depot<n>(depot: port Depot<n>) -> Int { depot.stats().depot_idle_bytes / n }

pub fn visits<n>(depot: port Depot<n>, thread: Int) -> Int {
  depot.stats().threads[thread].depot_visits
}

pub fn refusals<n>(depot: port Depot<n>, thread: Int) -> Int {
  depot.stats().threads[thread].refusals
}

pub fn total<n>(depot: port Depot<n>) -> Int { depot.stats().total }

pub fn peak<n>(depot: port Depot<n>) -> Int { depot.stats().peak }

// Carries live blocks from one thread or request to another.
pub type Handoff { blocks: List<Block<8>> = [] }

pub fn Handoff.new() -> Handoff { Handoff {} }

pub fn Handoff.put(edit self, take blocks: List<Block<8>>) { @blocks.append(blocks) }

pub fn Handoff.drain(edit self) -> List<Block<8>> { @blocks.take() }

pub locked port Wire = Handoff { put, drain }
