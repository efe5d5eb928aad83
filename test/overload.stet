// Four real threads try for twenty times as many blocks as the limit allows.
import cores
import magazines { Block, Cache, Depot, Settings, set_limit, with_cache }

const block_size = 512
const limit = 100_000
const tries = 500_000

locked port Buffers = Depot<block_size>
locked port Stalled = Backlog { add, size }

// Keeps every block live until all the threads have finished.
type Backlog { blocks: List<Block<block_size>> = [] }

fn Backlog.add(edit self, take blocks: List<Block<block_size>>) { @blocks.append(blocks) }

fn Backlog.size(self) -> Int { @blocks.size }

fn pile_up(edit cache: Cache<block_size>) {
  var live = List<Block<block_size>>()
  for _ in 0..tries { live.push(cache.try_allocate(Buffers) else continue) }
  Stalled.add(live)
}

fn main() {
  with Buffers = Depot<block_size>.new(Settings { threads: 4, allowance: 4096 }),
      Stalled = Backlog {} {
    set_limit(Buffers, limit)
    cores.each(4, thread => with_cache(Buffers, thread, pile_up))

    stats = Buffers.stats()
    served = Stalled.size()
    refused = stats.threads.sum(thread => thread.refusals)
    if (served, refused, stats.peak) != (100_000, 1_900_000, 100_000) {
      panic("{served} tries got a block, {refused} were refused, and the peak was {stats.peak}")
    }
  }
}
