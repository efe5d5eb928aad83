# magazines
A block allocator for threads that have sharp surges, such as a payment switch's. Each thread allocates from two *magazines*, which are small stacks of free blocks, and takes no lock to do so. When both are empty or both are full, it swaps one with a locked *depot*. A thread that visits the depot often earns larger magazines from a fixed allowance, and a quiet one gives capacity back at its checkpoints. So does a busy one that's in a latecomer's way.

## Using it
Add the package with `stet add PATH-TO-THIS-FOLDER local/magazines`, and put the line `may use tasks` under its entry in your package.stet. It needs that to tell caches apart, and starts no task.

```stet
import cores
import local/magazines { Depot, Settings, with_cache }

// The depot holds blocks of 512 bytes. For another size, make another port.
locked port Buffers = Depot<512>

fn main() {
  with Buffers = Depot<512>.new(Settings { threads: 4, allowance: 4096 }) {
    cores.each(4, thread => with_cache(Buffers, thread, (edit cache) => {
      for message in 0..100_000 {
        var buffer = cache.allocate(Buffers)
        buffer.bytes()[..4].copy_from("0200")
        cache.free(Buffers, buffer)

        // A real program calls this from a timer, so that it runs when there's no work too.
        if message % 1000 == 0 { cache.checkpoint(Buffers) }
      }

      stats = Buffers.stats().threads[thread]
      Console.print("thread {thread}: visits {stats.depot_visits}, idle bytes {stats.idle_bytes}")
    }))
  }
}
```

| Call | What it does | Takes the lock |
|-|-|-|
| `cache.allocate(depot)` | Returns a block. It's never refused, since blocks are made when the depot runs out. | If both magazines are empty |
| `cache.free(depot, block)` | Takes back a block, which any thread may have allocated. | If both are full |
| `block.bytes()` | The block's memory. **A reused block isn't wiped,** so `fill(0)` one that held a secret. | No |
| `cache.capacity()`, `cache.idle_bytes()` | The size of each magazine, and the memory that they hold now. | No |
| `cache.checkpoint(depot)` | Ends the thread's period for counting visits, and halves its magazines if it was quiet, or has to give way. | Yes |
| `depot.stats()` | Each thread's visits, capacity and idle bytes, and the depot's totals. Idle bytes are as of that thread's latest visit or checkpoint. | Yes |
| `trim(depot, keep)` | Gives the depot's idle blocks back to the heap, apart from `keep` of them. | Yes |
| `with_cache(depot, thread, work)` | Opens a thread's cache for `work`, and closes it afterward. To keep one yourself, use `Cache.open` and `cache.close`. | Yes |

| Setting | Default | Meaning |
|-|-|-|
| `threads` | | How many threads there are. They're numbered from 0. |
| `allowance` | | How many blocks all magazines can hold together. It has to cover `2 * min_capacity * threads`. |
| `min_capacity`, `max_capacity` | 8, 1024 | The limits on one magazine, in blocks. |
| `visit_threshold` | 8 | Magazines double when a thread makes more visits than this between two checkpoints, if it has room (see below). They halve at a checkpoint if it made at most a quarter as many. |

Hold a cache for the life of its thread, outside any server request or `tasks.isolated` call. Inside one, the runtime copies the blocks at each visit, which can make a surge 15 times as slow. If you do open one there, use `with_cache`. When a panic or a limit stops its work, the blocks that it held go back to the heap, and the thread's next open takes back its capacity. A cache from `Cache.open` would stay open for good.

demo/main.stet shows magazines growing and shrinking through a day: `stet build demo/main.stet -o tmp/demo && tmp/demo`.

## Sharing the allowance
- A thread is *waiting* from a visit at which it has earned a doubling that `max_capacity` allows, but has no room for it. It stops when it doubles, when its cache is closed or taken back, or at a checkpoint of its own that ends a period with no more visits than the threshold.
- A thread *has room* if the allowance covers what's granted, its own doubling, and one doubling for each smaller waiting thread. It doubles only if it has room.
- At its own checkpoint, a thread *gives way* if a waiting thread has at most a quarter of its capacity, and has no room. It's halved just as a quiet one is, and only once if it's both.
- Waiting earns nothing by itself. The thread still doubles only at a visit that puts it above the threshold.

So threads that all stay above the threshold and keep making checkpoints settle, with none holding more than twice another's capacity.

## Speed
bench/day.stet is a payment switch's day: four threads handle 10 million messages each, with 1 to 100,000 in flight, and free some of each other's buffers. On four cores a day takes about 0.27 s and 160 MB. Most of the time goes to the caller's own loop and its cache misses, and most of the memory to the blocks that a surge has in flight. To run it: `stet build bench/day.stet -o tmp/day && tmp/day`.

These are nanoseconds for an allocation and its free on each thread, from bench/main.stet on four cores. A thread allocates a burst of 512-byte blocks, and then frees them. The times with contention vary a good deal from run to run.

| | 1 thread, bursts of 1 | 1 thread, 1,000 | 4 threads, 1 | 4 threads, 1,000 | 4 threads, 100,000 |
|-|-:|-:|-:|-:|-:|
| Adaptive magazines | 2.3 | 3.5 | 2.4 | 4.1 | 11 |
| Magazines fixed at 8 | 2.3 | 10 | 2.7 | 150 | 260 |
| One locked free list | 10 | 10 | 350 | 340 | 420 |
| The system's heap, zeroing each block | 12 | 24 | 15 | 110 | 140 |

A block's first bytes are prefetched shortly before it's allocated. That pays in the switch's day, but not in these bare bursts, where it costs adaptive magazines about 1 ns at 1,000 blocks, and 5 ns or more at 100,000.

## What's proved
These hold for any number of threads on one depot, whatever they call and in whatever order. The laws are in proved.stet and laws/, and make the real calls.

**Blocks**
- Every block that was made is live, in one thread's magazines, in the depot, given back by a trim, or lost with work that was stopped. No call loses, repeats or writes to a free block.
- New blocks are zeroed, and are made only when the depot has run out. A thread makes exactly as many as the depot booked for it.
- Between its visits and checkpoints, a thread's blocks come back newest first.
- A trim leaves the depot with `keep` blocks, or all that it had if that's fewer, and returns how many went.

**The lock**
- An allocation takes the lock once if the thread holds no free block, and a free takes it once if the thread has no room. Otherwise they don't take it.
- From any state, alternating one allocation and one free visits the depot only on the first call, if at all. A checkpoint takes away neither a thread's last block nor the last of its room.

**Capacity**
- `Depot.new` accepts exactly the settings that have a thread, a `min_capacity` from 1 to `max_capacity`, a threshold that isn't negative, and enough allowance.
- The threads' magazines together never have more capacity than the allowance, and none holds more than its capacity.
- Magazines grow only at a visit that puts their thread above the threshold, counting its real visits since its last checkpoint or doubling. They then do double, if `max_capacity` allows it and the thread has room.
- A thread starts and stops waiting exactly as above. After a thread doubles, each waiting thread that was smaller than it has room.
- A quiet thread is halved at its checkpoint, all the way down to `min_capacity`, and so is one that has to give way. Either keeps its newest blocks, up to one new magazine's worth. Any other keeps its capacity and all its blocks.
- A thread that isn't halved at its checkpoint has at most twice the capacity of any waiting thread that has no room.
- Whatever the others do, a thread can open its cache with `min_capacity`.

**Statistics and panics**
- `stats()` gives each thread's real visits and capacity, and the bytes that it held just after its latest visit, checkpoint or close. Its totals are right too, and so is `cache.idle_bytes()`.
- Opening, allocating, freeing, a checkpoint and closing don't panic on the cache's own depot, and nor does a trim, unless a count overflows 64 bits or memory runs out.

### Where the proofs stop
- **Block sizes.** Stet proves one size at a time. `stet prove` covers all of the above for 512 bytes, and slow/sizes.sh proves it again for 0, 1 and 4,096. That takes over a minute for each, so it's run by hand. For yours, run `slow/sizes.sh 1500`.
- **Overlapping calls.** The proofs take one whole call at a time, and rely on the runtime's lock. Real calls overlap in the work that each does on its own magazines, which is only tested. So `stats()` on another thread may count a visit, and its new blocks, just before that call finishes.
- **Two owners.** The proofs tell blocks apart by their bytes. That a live block has one owner is up to the compiler, which refuses a double free, a use after a free, and a cache that isn't closed. test/misuse.sh checks that it still does.
- **Dropped blocks.** One that's dropped instead of freed still counts as live.

## What's only tested, or checked at run time
- `with_cache` closes its cache even if the work fails, a thread can open again after that work was stopped, and a block can be freed to another depot. Those are tested. That `stats()` doesn't panic is only tested too.
- That busy threads settle is only tested, with drawn settings and orders of calls, and with a latecomer's full load in test/latecomer.stet. The proofs cover each step on the way.
- Threads that act at the same time are tested in simulated orders, and by eight real threads in test/stress.stet.
- A test against a model, in tests/model.tests, checks the counts and the statistics a second way, and follows every block by a serial number.
- Each visit, checkpoint and close checks that this depot opened the cache, and panics if not, which ends the program. A call that takes no lock doesn't touch the depot, and so doesn't check it.
