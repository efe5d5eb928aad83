// Times an allocation and its free on one thread and on four, beside the simpler ways to get a
// buffer.
import cores
import magazines { Block, Depot, Settings, with_cache }

const block_size = 512

locked port Buffers = Depot<block_size>
locked port Plain = FreeList { allocate, free }

type Memory = Box<[u8; block_size]>

// The plain version is one free list behind a lock.
type FreeList { blocks: List<Memory> = [] }

fn FreeList.allocate(edit self) -> Memory { @blocks.pop() else new_memory() }

fn FreeList.free(edit self, take memory: Memory) { @blocks.push(memory) }

fn new_memory() -> Memory { Box.of([u8(0); block_size]) }

table Allocator | title: Str           | blocks_per_thread: Int {
  adaptive      | "adaptive magazines" | 100_000_000
  fixed         | "magazines of 8"     | 4_000_000
  one_lock      | "one locked list"    | 1_000_000
  heap          | "the system's heap"  | 20_000_000
}

// Allocates `burst` blocks and then frees them, until it has been through `total`.
inline fn churn<State: Any, Item>(
  edit state: State,
  total: Int,
  burst: Int,
  allocate: fn(edit State) -> Item,
  free: fn(edit State, take Item),
) {
  var live = List<Item>()
  for _ in 0..total / burst {
    for _ in 0..burst { live.push(allocate(edit state)) }
    while live.pop() is some(item) { free(edit state, item) }
  }
}

fn run(allocator: Allocator, thread: Int, burst: Int) {
  total = allocator.blocks_per_thread
  var nothing = ()
  match allocator {
    :adaptive | :fixed => with_cache(
      Buffers,
      thread,
      (edit cache) => churn(
        edit cache,
        total,
        burst,
        (edit own) => own.allocate(Buffers),
        (edit own, take block) => own.free(Buffers, block),
      ),
    )
    :one_lock => churn(
      edit nothing,
      total,
      burst,
      (edit _) => Plain.allocate(),
      (edit _, take memory) => Plain.free(memory),
    )
    :heap =>
      churn(edit nothing, total, burst, (edit _) => new_memory(), (edit _, take _memory) => {})
  }
}

fn nanoseconds_per_block(allocator: Allocator, threads: Int, burst: Int) -> F64 {
  max_capacity = if allocator is :fixed { 8 } else { 1024 }
  depot = Depot<block_size>.new(Settings { threads, allowance: 2048 * threads, max_capacity })
  start = Clock.monotonic()
  with Buffers = depot, Plain = FreeList {} {
    cores.each(threads, thread => run(allocator, thread, burst))
  }

  (Clock.monotonic() - start).float_seconds() * 1e9 / F64(allocator.blocks_per_thread)
}

fn main() {
  bursts = [1, 1000, 100_000]
  for threads in [1, 4] {
    header = bursts.map(burst => "burst {burst}".pad_start(14)).join("")
    Console.print("{"ns on {threads.with_noun("thread", "threads")}".pad_end(20)}{header}")
    for allocator in Allocator.all {
      times = bursts.map(
        burst => nanoseconds_per_block(allocator, threads, burst).to_fixed(1).pad_start(14)
      )
      Console.print("{allocator.title.pad_end(20)}{times.join("")}")
    }
  }
}
