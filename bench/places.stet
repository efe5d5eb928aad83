// Times the same surges in each place that a cache can be kept, at several block sizes.
// `stet check` rightly warns that the last two places copy the magazines.
import cores
import magazines { Cache, Depot, Settings, with_cache }
import queue
import tasks

locked port Tiny = Depot<64>
locked port Small = Depot<512>
locked port Pages = Depot<4096>
locked port Large = Depot<65536>
locked port Crew = cores.Crew<Int>

const settings = Settings { threads: 1, allowance: 4096 }
const surge_blocks = 5000

fn surge<n>(depot: port Depot<n>, edit cache: Cache<n>) {
  live = List.filled_by(surge_blocks, _ => cache.allocate(depot))
  for block in take live { cache.free(depot, block) }
  cache.checkpoint(depot)
}

// Returns the time for an allocation and its free, once the blocks have been made.
fn nanoseconds_per_block<n>(depot: port Depot<n>) -> F64 {
  with_cache(depot, 0, (edit cache) => {
    for _ in 0..5 { surge(depot, edit cache) }
    start = Clock.monotonic()
    var surges = 0
    while Clock.monotonic() - start < 1s {
      surge(depot, edit cache)
      surges += 1
    }

    (Clock.monotonic() - start).float_seconds() * 1e9 / F64(surges * surge_blocks)
  }) catch _ {
    panic("one place is timed at a time")
  }
}

fn print_row(place: Str) {
  times = [
    nanoseconds_per_block(Tiny),
    nanoseconds_per_block(Small),
    nanoseconds_per_block(Pages),
    nanoseconds_per_block(Large),
  ]

  Console.print("{place.pad_end(20)}{times.map(time => time.to_fixed(1).pad_start(10)).join("")}")
}

fn main() {
  header = ["64", "512", "4096", "65536"].map(size => size.pad_start(10)).join("")
  Console.print("{"ns, by block size".pad_end(20)}{header}")
  with Tiny = Depot<64>.new(settings),
      Small = Depot<512>.new(settings),
      Pages = Depot<4096>.new(settings),
      Large = Depot<65536>.new(settings),
      Crew = cores.Crew<Int>.new() {
    print_row("main")
    cores.each(2, thread => if thread == 1 { print_row("cores.each") })
    cores.with_threads(Crew, () => { _ = Crew.start(0) }, _ => print_row("cores.with_threads"))
    queue.Queue<Int>.new(1).feed_workers(put => { _ = put(0) }, _ => print_row("a pool's worker"))
    tasks.isolated(() => print_row("tasks.isolated"))
  }
}
