// Four threads take turns at the same load, and the last starts five checkpoints late. It's a
// script since it allocates 20 million blocks.
import magazines { Cache, Depot, Settings }

const threads = 4

locked port Buffers = Depot<8>

fn rush(edit cache: Cache<8>) {
  for _ in 0..10 {
    live = List.filled_by(5000, _ => cache.allocate(Buffers))
    for block in take live { cache.free(Buffers, block) }
  }
}

fn main() {
  with Buffers = Depot<8>.new(Settings { threads, allowance: 4112 }) {
    var caches = List<Cache<8>>()
    for thread in 0..threads {
      caches.push(Cache.open(Buffers, thread) catch _ { panic("each thread is free") })
    }

    for round in 1..=105 {
      for thread in 0..threads {
        if thread < 3 or round > 5 { rush(edit caches[thread]) }
        caches[thread].checkpoint(Buffers)
      }

      capacities = caches.map(cache => cache.capacity())
      expected = if round == 6 { [1024, 512, 512, 8] } else { [512; threads] }
      if round >= 6 and capacities != expected { panic("round {round} ended with {capacities}") }
    }

    visits = Buffers.stats().threads.map(thread => thread.depot_visits)
    if visits != [16_158, 16_846, 16_846, 28_348] { panic("the visits ended at {visits}") }
    for cache in take caches { cache.close(Buffers) }
  }
}
