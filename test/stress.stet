// Runs real threads against one depot. Each has surges and lulls, and passes its buffers through a
// queue for whichever thread comes next to free. It panics if a rule is broken.
import cores
import magazines { Block, Cache, Depot, Settings, with_cache }
import queue
import random
import ./helpers { ensure }

const block_size = 256
const threads = 8
const rounds = 4000
const largest_surge = 3000

// There's too little for every thread to grow, so they compete for it.
const allowance = 1500

type Batch = List<Block<block_size>>

locked port Buffers = Depot<block_size>
locked port Wire = queue.Queue<Batch> { handle }

fn wire(take request: queue.Request<Batch>) -> queue.Response<Batch> { Wire.handle(request) }

// A live block has its batch's mark at both ends, and a free one has zeros there.
fn replace_mark(edit block: Block<block_size>, from: u64, to: u64) {
  for at in [0, block_size - 8] {
    ensure(block.bytes().load_le64(at) == from, "a block has one owner")
    block.bytes().store_le64(at, to)
  }
}

fn send_batch(edit cache: Cache<block_size>, size: Int, mark: u64) {
  var batch = List.filled_by(size, _ => cache.allocate(Buffers))
  for edit block in batch { replace_mark(edit block, 0, mark) }
  ensure(queue.try_put(wire, batch), "the queue has room for a batch from each thread")
}

fn free_batch(edit cache: Cache<block_size>) {
  :ok(received) = queue.try_pop(wire) else panic("each thread sends before it receives")
  var batch = received
  mark = batch[0].bytes().load_le64(0)
  for edit block in batch { replace_mark(edit block, mark, 0) }
  for block in take batch { cache.free(Buffers, block) }
}

fn work(edit cache: Cache<block_size>, thread: Int) {
  var rng = random.new(u64(thread))
  for round in 0..rounds {
    is_surge = (round / 200 + thread) % 3 == 0
    size = 1 + rng.below(if is_surge { largest_surge } else { 4 })
    send_batch(edit cache, size, u64(1 + round * threads + thread))
    free_batch(edit cache)
    if round % 4 == 0 { cache.checkpoint(Buffers) }

    granted = Buffers.stats().threads.sum(stats => 2 * stats.capacity)
    ensure(granted <= allowance, "capacity stays within the allowance")
    ensure(cache.idle_bytes() <= 2 * cache.capacity() * block_size, "a thread holds only its share")
  }
}

fn main() {
  depot = Depot<block_size>.new(Settings { threads, allowance })
  with Buffers = depot, Wire = queue.Queue<Batch>.new(threads) {
    cores.each(
      threads,
      thread => with_cache(Buffers, thread, (edit cache) => work(edit cache, thread)),
    )

    stats = Buffers.stats()
    ensure(stats.depot_idle_bytes == stats.blocks_made * block_size, "every block comes back")
    ensure(stats.blocks_made <= threads * largest_surge + allowance, "free blocks are reused")
    ensure(stats.granted == threads * 2 * 8, "all capacity comes back")
    Console.print(
      "{stats.blocks_made} blocks, {stats.threads.sum(each => each.depot_visits)} visits"
    )
  }
}
