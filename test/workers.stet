// A worker that's a thread, as README.md advises, is about as fast as main, even if it isolates
// what may panic. If its blocks were copied, its surges would take over 10 s.
import cores
import magazines { Cache, Depot, Settings, with_cache }
import tasks

const block_size = 65536

locked port Buffers = Depot<block_size>

fn time_surges(edit cache: Cache<block_size>) -> Duration {
  start = Clock.monotonic()
  for _ in 0..50 {
    live = List.filled_by(5000, _ => cache.allocate(Buffers))
    _ = tasks.isolated(() => live.count(block => block.bytes()[0] == 0))
    for block in take live { cache.free(Buffers, block) }
    cache.checkpoint(Buffers)
  }

  Clock.monotonic() - start
}

fn main() {
  with Buffers = Depot<block_size>.new(Settings { threads: 1, allowance: 4096 }) {
    in_main = with_cache(Buffers, 0, time_surges)
    cores.each(2, core => if core == 1 {
      in_worker = with_cache(Buffers, 0, time_surges)
      Console.print("{in_main} in main, and {in_worker} in a worker")

      // The extra second is for a busy machine.
      if in_worker > in_main + 1s { panic("the worker took {in_worker}, and main {in_main}") }
    })
  }
}
