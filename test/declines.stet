// An issuer has stalled, and the switch declines nine payments in ten, each in a buffer of its own.
import magazines { Block, Cache, Depot, Settings, set_limit, with_cache }

const block_size = 512
const limit = 100_000
const tries = 1_000_000

locked port Buffers = Depot<block_size>

// Returns how many payments it accepted.
fn serve(edit cache: Cache<block_size>) -> Int {
  var pending = List<Block<block_size>>()
  for number in 1..=tries {
    match cache.try_allocate(Buffers) {
      some(payment) => pending.push(payment)
      none => {
        decline = cache.allocate(Buffers)
        cache.free(Buffers, decline)
      }
    }

    if number % 1000 == 0 { cache.checkpoint(Buffers) }
  }

  pending.size
}

fn main() {
  with Buffers = Depot<block_size>.new(Settings { threads: 1, allowance: 4096 }) {
    set_limit(Buffers, limit)

    // The figures are read before the close, which gives the declines' buffer back to the heap.
    (accepted, stats) = with_cache(Buffers, 0, (edit cache) => (serve(edit cache), Buffers.stats()))
    refused = stats.threads[0].refusals
    if (accepted, refused, stats.total, stats.peak) != (100_000, 900_000, 100_001, 100_001) {
      panic("accepted {accepted}, refused {refused}, total {stats.total}, peak {stats.peak}")
    }
  }
}
