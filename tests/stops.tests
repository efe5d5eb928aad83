// What becomes of a cache when a panic or a limit stops its work, and the program carries on.
import magazines { Depot, Settings, with_cache }
import sim
import tasks

locked port Buffers = Depot<8>

// There's enough for just one of the two threads to grow, to 16.
const tight = Settings { threads: 2, allowance: 34, min_capacity: 1, visit_threshold: 0 }

test "a thread serves its next request after one has panicked" with Buffers = Depot<8>.new(tight) {
  sim.allow_panics(1)
  expect tasks.isolated(() => with_cache(Buffers, 0, (edit cache) => {
    if cache.allocate(Buffers).bytes()[0] == 0 { panic("a bad message") }
  })) fails tasks.StopReport(_)

  expect with_cache(Buffers, 0, (edit cache) => cache.capacity()) == 1
}
