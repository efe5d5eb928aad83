# magazines
A block allocator for threads that have sharp surges, such as a payment switch's. Each thread allocates from two *magazines*, which are small stacks of free blocks, and takes no lock to do so. When both are empty or both are full, it swaps one with a locked *depot*. A thread that visits the depot often earns larger magazines from an overall allowance, and a quiet one gives capacity back at its checkpoints. So does a busy one that's in a latecomer's way. A limit on the blocks lets a switch shed load.

## Using it
Add the package with `stet add PATH-TO-THIS-FOLDER local/magazines`, and put the line `may use tasks` under its entry in your package.stet. It needs that to tell caches apart, and starts no task.

```stet
import cores
import local/magazines { Depot, Settings, with_cache }

// The depot holds blocks of 512 bytes. For another size, make another port.
locked port Buffers = Depot<512>

fn main() {
  with Buffers = Depot<512>.new(Settings { threads: 4, allowance: 4096 }) {
    cores.each(4, thread => with_cache(Buffers, thread, (edit cache) => {
      for message in 0..100_000 {
        var buffer = cache.allocate(Buffers)
        buffer.bytes()[..4].copy_from("0200")
        cache.free(Buffers, buffer)

        // A real program calls this from a timer, so that it runs when there's no work too.
        if message % 1000 == 0 { cache.checkpoint(Buffers) }
      }

      stats = Buffers.stats().threads[thread]
      Console.print("thread {thread}: visits {stats.depot_visits}, idle bytes {stats.idle_bytes}")
    }))
  }
}
```

| Call | What it does | Takes the lock |
|-|-|-|
| `cache.allocate(depot)` | Returns a block. It's never refused, since blocks are made when the depot runs out, even over its limit. | If both magazines are empty |
| `cache.try_allocate(depot)` | The same, but returns none if it would have to make a block over the limit, or use one that's over it (see below). | If both are empty |
| `cache.free(depot, block)` | Takes back a block, which any thread may have allocated. | If both are full |
| `cache.try_with_block(depot, work)` | Tries for a block, lends it to `work`, and frees it whether that returns or fails. Returns `work`'s result, or none if the try is refused (see below). | As the try and the free do |
| `block.bytes()` | The block's memory. **A reused block isn't wiped,** so `fill(0)` one that held a secret. | No |
| `cache.capacity()`, `cache.idle_bytes()` | The size of each magazine, and the memory that they hold now. | No |
| `cache.checkpoint(depot)` | Ends the thread's period for counting visits, and halves its magazines if it was quiet, has to give way, or doesn't fit the limit. It also hands in blocks if they're scarce, and notes the excess. | Yes |
| `depot.stats()` | Each thread's visits, refusals, capacity and idle bytes, and the depot's own figures, including `allowance`, `granted`, `limit`, `total`, `peak` and `written_off`. Idle bytes and refusals are as of that thread's latest visit, checkpoint or close. | Yes |
| `trim(depot, keep)` | Gives the depot's idle blocks back to the heap, apart from `keep` of them. | Yes |
| `set_limit(depot, limit)` | Sets the limit to a number of blocks, 0 or more, or lifts it if given `none`. It needs no cache. | Yes |
| `set_allowance(depot, blocks)` | Raises or lowers the allowance, or fails and changes nothing (see below). It needs no cache. | Yes |
| `with_cache(depot, thread, work)` | Opens a thread's cache for `work`, and closes it afterward. To keep one yourself, use `Cache.open` and `cache.close`. | Yes |

| Setting | Default | Meaning |
|-|-|-|
| `threads` | | How many threads there are. They're numbered from 0. |
| `allowance` | | How many blocks all magazines can hold together. It has to cover `2 * min_capacity * threads`. It's the only setting that can be changed later. |
| `min_capacity`, `max_capacity` | 8, 1024 | The limits on one magazine, in blocks. |
| `visit_threshold` | 8 | Magazines double when a thread makes more visits than this between two checkpoints, if they'd still fit the limit and it has room (see below). They halve at a checkpoint if it made at most a quarter as many. |

A pattern that takes `Stats` apart needs `..`, as in `Stats { total, peak, .. } = Buffers.stats()`. One that names every field stops building whenever a statistic is added, as `written_off` was.

Hold a cache for the life of its thread, and **not in a pool's worker, a server's request or background job, or a `tasks.isolated` call.** There the runtime copies the blocks, which makes a surge from 10 to 6,000 times as slow (see "Where a cache is slow"). If you do open one there, use `with_cache`. When a panic or a request's limit stops its work, the blocks that it held go back to the heap, and the thread's next open takes back its capacity and writes those blocks off (see below). A cache from `Cache.open` would stay open for good. Call `trim` and `set_limit` outside those places too, since the blocks that they give back are first copied into the work's own memory.

demo/main.stet shows magazines growing and shrinking through a day: `stet build demo/main.stet -o tmp/demo && tmp/demo`.

## Shedding load
Use `try_allocate` for work that you can decline, and `allocate` for what you owe. Here an issuer has stalled:

```stet
import local/magazines { Block, Depot, Settings, set_limit, with_cache }

locked port Buffers = Depot<512>

fn main() {
  with Buffers = Depot<512>.new(Settings { threads: 1, allowance: 4096 }) {
    set_limit(Buffers, 1000)
    with_cache(Buffers, 0, (edit cache) => {
      var pending = List<Block<512>>()
      for _ in 0..5000 {
        match cache.try_allocate(Buffers) {
          some(payment) => pending.push(payment)
          none => {
            var decline = cache.allocate(Buffers)
            decline.bytes()[..4].copy_from("0210")
            cache.free(Buffers, decline)
          }
        }
      }

      // This brings the thread's refusals in the statistics up to date.
      cache.checkpoint(Buffers)
      Console.print("accepted {pending.size}, declined {Buffers.stats().threads[0].refusals}")

      // The payments time out. Each is owed a reversal, so those go over the limit.
      reversals = List.filled_by(pending.size, _ => cache.allocate(Buffers))
      for buffer in take reversals { cache.free(Buffers, buffer) }
      for buffer in take pending { cache.free(Buffers, buffer) }
      cache.checkpoint(Buffers)
      Console.print("total {Buffers.stats().total}, peak {Buffers.stats().peak}")
    })
  }
}
```
It prints `accepted 1000, declined 4000`, and then `total 1000, peak 2000`.

- A depot's *total* rises by one for each block that's made. It falls by one for each that the depot gives back to the heap or writes off, but never below 0. The *peak* is the highest total so far. A depot starts with no *limit*.
- A capacity *fits* if there's no limit, or if `4 * capacity * threads` is no more than the limit. A thread earns a doubling only if the doubled capacity fits, so that magazines can't keep most of the blocks idle. At its checkpoint, a thread above `min_capacity` whose capacity doesn't fit is halved as a quiet one is, and only once whatever its reasons. Setting the limit resizes nothing.
- A visit for blocks takes the depot's first, and makes only as many as the limit allows. It's *dry* if the depot has no block, and the total is at or over the limit. A try is then refused, and an ordinary allocation makes just one block.
- A dry visit counts in the statistics, but not toward the threshold or against being quiet. It never doubles a thread, or starts or ends its wait.
- At the end of each visit, checkpoint or opening, a thread notes the *excess*: how far the total is then over the limit, or 0. A try by a thread that holds free blocks gets one only if it holds more than that. Otherwise it's refused, with no lock and no visit. So a decline's buffer lets no new payment in.
- Such a refusal reaches the statistics at the thread's next visit, checkpoint or close, and may be lost if its work is stopped first.
- At its checkpoint a thread *hands in* if the total is over the limit, or if any thread has made a dry visit since this cache's last checkpoint or opening. It keeps its newest blocks, up to `min_capacity` of them, and the depot gets the rest.
- While the total is over the limit, the depot keeps no idle block. The call that lowers the limit or brings blocks gives them back to the heap, after it has let go of the lock.

**Set the limit to at least `4 * min_capacity * threads`.** The magazines then hold at most half of it, so a visit is dry only when at least half is live. Magazines that grew before it was set take a few checkpoints to fit. A lower one is allowed, but idle blocks can then keep every try refused.

**A thread can act on old news until its next visit or checkpoint,** since nothing else changes what it noted, not even a new limit. So its tries can still be refused after the limit is raised or lifted. They can also still get blocks after it's lowered, or after other threads have gone over it, including blocks that those made and this one freed. Make checkpoints regularly on every thread.

**The depot can't see a block that's dropped, or freed to another depot.** Such a block stays in its maker's total, and adds to no other. Raising the limit makes up for it.

### Stopped work
When a panic or a request's limit stops a `with_cache`, that thread's next open takes the cache back, and *writes off* its blocks. The total falls by those that the cache got at its visits, less those that it gave up at visits and checkpoints. That never raises the total, or takes it below 0, and the opening then notes the excess. `stats().written_off` is how far the total has ever fallen this way.

That's exact for work that kept its blocks to itself. The depot can't know which blocks went, so it miscounts in two cases, and the error lasts:
- **The work passed blocks on.** They're written off though they still exist, so the total is too low, and tries can get that many more than the limit. A cache that has long accepted payments for another thread to free takes the total all the way to 0.
- **The work was handed some,** by another thread or an earlier cache. The total stays too high by up to that many, as it does for dropped blocks.

## Work that can fail
A function that fails drops the blocks that it holds, and those stay in the total until they use up the limit. So give work that can fail a lent block:

```stet
import local/magazines { Depot, Settings, set_limit, with_cache }

locked port Buffers = Depot<512>

data BadMessage {}

fn handle(message: Int, edit buffer: [u8]) {
  buffer[..4].copy_from("0200")
  if message % 100 == 0 { fail BadMessage {} }
}

fn main() {
  with Buffers = Depot<512>.new(Settings { threads: 1, allowance: 4096 }) {
    set_limit(Buffers, 1000)
    with_cache(Buffers, 0, (edit cache) => {
      var failed = 0, declined = 0
      for message in 0..200_000 {
        handled = cache.try_with_block(
          Buffers,
          (edit _, edit buffer) => handle(message, edit buffer),
        ) catch BadMessage(_) {
          failed += 1
          continue
        }

        if handled is none { declined += 1 }
      }

      Console.print("failed {failed}, declined {declined}, total {Buffers.stats().total}")
    })
  }
}
```
It prints `failed 2000, declined 0, total 8`.

The work's first argument is the cache, which it can use meanwhile, and its second is the block's bytes. Its failure reaches the caller once the block has been freed. If the try is refused, the work isn't run, and the call returns none. A block that the work allocates for itself is still its own to free.

## Sharing the allowance
- A thread is *waiting* from a visit at which it has earned a doubling that `max_capacity` allows and that fits, but has no room for it. It stops when it doubles, when its cache is closed or taken back, or at a checkpoint of its own that ends a period with no more visits than the threshold.
- A thread *has room* if the allowance covers what's granted, its own doubling, and one doubling for each smaller waiting thread. It doubles only if it has room.
- At its own checkpoint, a thread *gives way* if a waiting thread has at most a quarter of its capacity, and has no room. It's halved just as a quiet one is, and only once if it's both.
- Waiting earns nothing by itself. The thread still doubles only at a visit that puts it above the threshold.

So threads that all stay above the threshold and keep making checkpoints settle, with none holding more than twice another's capacity.

## Changing the allowance
Any thread can call `set_allowance` while the switch runs. Here it's raised for the busy hours, and lowered for the night:

```stet
import local/magazines { Depot, Settings, set_allowance, trim, with_cache }

locked port Buffers = Depot<512>

// Returns false if the threads haven't given enough back yet.
fn lower_allowance(blocks: Int) -> Bool {
  set_allowance(Buffers, blocks) catch :below_granted(granted) {
    // Go as low as it can for now, so that what has come back isn't granted again.
    set_allowance(Buffers, granted) catch :below_granted(_) {}
    return false
  }

  true
}

fn main() {
  with Buffers = Depot<512>.new(Settings { threads: 1, allowance: 64 }) {
    with_cache(Buffers, 0, (edit cache) => {
      set_allowance(Buffers, 4096)
      surge = List.filled_by(10_000, _ => cache.allocate(Buffers))
      for buffer in take surge { cache.free(Buffers, buffer) }
      Console.print("allowance {Buffers.stats().allowance}, granted {Buffers.stats().granted}")

      // A real program tries again from a timer, while each thread makes its own checkpoints.
      while not lower_allowance(64) { cache.checkpoint(Buffers) }
      trim(Buffers, keep: 0)
      Console.print("allowance {Buffers.stats().allowance}, granted {Buffers.stats().granted}")
    })
  }
}
```
It prints `allowance 4096, granted 2048`, and then `allowance 64, granted 64`.

- A change fails with `:too_small` if a new depot would refuse that allowance. Otherwise it fails with `:below_granted(granted)` if more than that is granted now, since the allowance always has to cover what's granted.
- **So a lowering may have to wait.** Quiet threads give capacity back at their checkpoints. One that stays busy, sleeps or was stopped can keep it out of reach for as long as that lasts.
- A change resizes no magazine, ends no wait and isn't a visit. From then on, whether a thread has room is judged by the new allowance.
- A lowering frees no memory by itself. The blocks that shrinking threads give up go to the depot, and `trim` gives those back to the heap.

## Speed
bench/day.stet is a payment switch's day: four threads handle 10 million messages each, with 1 to 100,000 in flight, and free some of each other's buffers. On four cores a day takes about 0.27 s and 160 MB. Most of the time goes to the caller's own loop and its cache misses, and most of the memory to the blocks that a surge has in flight. To run it: `stet build bench/day.stet -o tmp/day && tmp/day`.

These are nanoseconds for an allocation and its free on each thread, from bench/main.stet on four cores. A thread allocates a burst of 512-byte blocks, and then frees them. The times with contention vary a good deal from run to run.

| | 1 thread, bursts of 1 | 1 thread, 1,000 | 4 threads, 1 | 4 threads, 1,000 | 4 threads, 100,000 |
|-|-:|-:|-:|-:|-:|
| Adaptive magazines | 2.3 | 3.5 | 2.4 | 4.1 | 11 |
| Magazines fixed at 8 | 2.3 | 10 | 2.7 | 150 | 260 |
| One locked free list | 10 | 10 | 350 | 340 | 420 |
| The system's heap, zeroing each block | 12 | 24 | 15 | 110 | 140 |

A block's first bytes are prefetched shortly before it's allocated. That pays in the switch's day, but not in these bare bursts, where it costs adaptive magazines about 1 ns at 1,000 blocks, and 5 ns or more at 100,000.

### Where a cache is slow
Work that a panic can stop by itself has a heap of its own. Stet copies whatever passes between that heap and a locked value, so each visit, checkpoint and close there copies every block that the cache holds or gets, and holds up other threads while it does. Calls that take no lock copy nothing. These are the slow places, along with any task that they start, and whatever a library runs in one:
- A pool's worker, from `tasks.workers` or `feed_workers`, even one that keeps its cache for life.
- A server's request, connection or background job, since a server runs those in pools.
- A call of `tasks.isolated` or `tasks.isolated_yielding`.

These are nanoseconds for an allocation and its free, in surges of 5,000 with a checkpoint after each, from bench/places.stet:

| Where the cache is | 64 bytes | 512 | 4,096 | 65,536 |
|-|-:|-:|-:|-:|
| `main` | 5 | 6 | 6 | 8 |
| A thread of `cores.each` | 5 | 6 | 8 | 10 |
| A thread of `cores.with_threads` | 7 | 7 | 8 | 10 |
| A pool's worker | 65 | 220 | 1,900 | 48,000 |
| `tasks.isolated` | 65 | 210 | 1,900 | 45,000 |

So 50 such surges of 64 KB blocks take about 0.2 s in `main`, nearly all of it to make the blocks, and 12 s in a pool's worker. A depot that the worker provides for itself is fast there, but no other thread can share it.

**To keep a daemon's workers fast, make them threads,** and isolate only what may panic:

```stet
import cores
import queue
import tasks
import local/magazines { Depot, Settings, with_cache }

const workers = 4

locked port Buffers = Depot<4096>
locked port Jobs = queue.Queue<Int> { handle }

fn jobs(take request: queue.Request<Int>) -> queue.Response<Int> { Jobs.handle(request) }

fn amount_in(message: [u8]) -> Int { message.be32(0) else panic("a short message") }

// Each worker is a thread, and keeps its cache for life.
fn work(thread: Int) {
  with_cache(Buffers, thread, (edit cache) => {
    while queue.pop(jobs) is :ok(count) {
      batch = List.filled_by(count, _ => cache.allocate(Buffers))

      // What may panic can still be isolated. It reads the blocks where they are, with no copy.
      _ = tasks.isolated(() => batch.sum(buffer => amount_in(buffer.bytes()))) catch stop {
        Log.line("a batch was stopped: {stop}")
        0
      }

      for buffer in take batch { cache.free(Buffers, buffer) }

      // A real program calls this from a timer, so that it runs when there's no work too.
      cache.checkpoint(Buffers)
    }
  })
}

fn main() {
  with Buffers = Depot<4096>.new(Settings { threads: workers, allowance: 8192 }),
      Jobs = queue.Queue<Int>.new(64) {
    cores.each(workers + 1, thread => if thread < workers {
      work(thread)
    } else {
      // A real daemon gets its jobs from a socket.
      for _ in 0..100 { _ = queue.put(jobs, 1000) }
      queue.close(jobs)
    })

    stats = Buffers.stats()
    Console.print("{stats.total - stats.depot_idle_bytes / 4096} blocks are still out")
  }
}
```
It prints `0 blocks are still out`. The isolated call can read blocks but not change them, so have it return what to write. A panic anywhere else in such a worker ends the program.

## What's proved
These are proved for any number of threads on one depot of 512-byte blocks, making any calls in any order, one whole call at a time. The claims are in proved.stet and laws/, and their gaps are under "Where the proofs stop".

**Blocks**
- Every block that was made is live, in one thread's magazines, in the depot, given back to the heap, or lost with work that was stopped. No call duplicates a free block or writes to it. One goes back to the heap only by a trim, or because the total is over the limit.
- New blocks are zeroed, and are made only when the depot has run out. The depot's count of them is exact.
- `try_with_block` makes one try, and returns none exactly when that's refused. Otherwise it makes one free, whether the work returns or fails. That the work runs only with a block, and that its result or failure reaches the caller, is only tested.
- Between its visits and checkpoints, a thread's blocks come back newest first.
- A trim leaves the depot with `keep` blocks, or all that it had if that's fewer, and returns how many went.

**The lock**
- An allocation or a try takes the lock once if the thread holds no free block, and a free takes it once if the thread has no room. Otherwise they don't take it.
- From any state, alternating one allocation and one free visits the depot only on the first call, if at all.
- A thread that holds a free block can alternate either kind of allocation with a free, and makes no visit. Its tries aren't refused if it holds more than its noted excess.
- A checkpoint never takes a thread's last free block or the last of its room, even if it hands in.
- All of that holds however often the allowance changes.

**The limit**
- With no lost blocks, and a limit that's set before any allocation and never changed:
  - If the limit is at least `4 * min_capacity * threads`, a visit is dry only when at least half as many blocks as the limit are live.
  - The magazines together have capacity for at most half the limit, or `2 * min_capacity * threads` if that's more, however large `allowance` and `max_capacity` are.
  - With one thread, a try succeeds exactly when fewer blocks than the limit are live. With more threads that isn't so, since each keeps free blocks of its own, and can act on old news.
- A try never raises the total above the limit. It's refused exactly at a dry visit, or when its thread holds free blocks but no more than its noted excess. One that gets a block leaves its thread at least its noted excess of free blocks.
- A thread's noted excess is how far the total was over the limit at the end of its latest visit, checkpoint or opening.
- An ordinary allocation makes exactly one block at a dry visit. Any other visit for blocks fills a magazine as far as the limit allows.
- The total and the peak follow the blocks that are made, given back and written off, as "Shedding load" says.
- Taking back a stopped cache lowers the total by the blocks that it held, plus its allocations less its frees, but never raises it or takes it below 0. So if the work neither passed on a block nor was handed one, none that it lost stays in the total. Nothing else is written off.
- Whenever the total is over the limit, the depot holds no idle block. It gives back no more than it takes to reach the limit, unless you trim it.
- A thread hands in at just the checkpoints that "Shedding load" names, and then keeps its newest blocks, up to `min_capacity`.

**Capacity**
- `Depot.new` accepts exactly the settings that have a thread, a `min_capacity` from 1 to `max_capacity`, a threshold that isn't negative, and enough allowance.
- The threads' magazines together never have more capacity than the current allowance, and none holds more than its capacity.
- Magazines grow only at a visit that puts their thread above the threshold, counting its real visits since its last checkpoint or doubling, apart from dry ones. They then do double, if `max_capacity` allows it, the doubled capacity fits and the thread has room.
- A thread starts and stops waiting just as "Sharing the allowance" says. After a thread doubles, each waiting thread that was smaller than it has room.
- A quiet thread is halved at its checkpoint, all the way down to `min_capacity`, and so is one that has to give way or whose capacity doesn't fit. Any other keeps its capacity. Unless it hands in, a halved thread keeps its newest blocks, up to one new magazine's worth, and any other keeps them all.
- A thread that isn't halved at its checkpoint has at most twice the capacity of any waiting thread that has no room.
- Whatever the others do, a thread that has no cache open can open one, with `min_capacity`.

**Changing the allowance**
- A change is refused exactly when it's too small for a new depot or less than is granted, and gives the right reason. One that works changes that setting and nothing else.
- One that's refused changes nothing. Setting the allowance to what it already is always works, and changes nothing either.
- Changing a new depot's allowance gives the very depot that would have been made with it.

**Statistics and panics**
- `stats()` gives each thread's real visits and capacity, and its refusals and the bytes that it held just after its latest visit, checkpoint or close. Refusals that were lost with stopped work are left out. Its figures for the depot, including the allowance, the limit, the total, the peak and what's written off, are right too, and so is `cache.idle_bytes()`.
- Opening, allocating, trying, freeing, a checkpoint and closing don't panic on the cache's own depot, unless a count overflows 64 bits or memory runs out. The same goes for `set_allowance`, `set_limit` and `trim`, except that a negative limit panics, and so does a `keep` that's negative or over 2^56.

### Where the proofs stop
- **Block sizes.** Stet proves one size at a time. `stet prove` covers all of the above for 512 bytes. For 0, 1 and 4,096 it proves only each function's own claims, and the drawn tests in tests/model.tests check whole programs. slow/sizes.sh proves all of the laws at those sizes, but takes over a minute for each, so it's run by hand. For yours, run `slow/sizes.sh 1500`.
- **Overlapping calls.** The proofs rely on the runtime's lock. Real calls overlap in the work that each does on its own magazines, which is only tested. So `stats()` on another thread may count a visit, and its new blocks, just before that call finishes. Likewise, the total falls just before the memory goes back.
- **Stopped work.** The proofs assume that a cache is taken back only once its work has really ended, which is only tested. They don't cover a stop in the middle of a call, which can leave blocks in the total that were never made. That those are written off too is only tested.
- **Memory.** The proofs count blocks and capacity, and not bytes. A magazine reserves a pointer for each block that it could hold, so a huge `min_capacity` can run out of memory whatever the limit is. That a limited switch with a huge `allowance` and `max_capacity` stays within a few megabytes is only tested.
- **Two owners.** The proofs tell blocks apart by their bytes. That a live block has one owner is up to the compiler, which refuses a double free, a use after a free, and a cache that isn't closed. test/misuse.sh checks that it still does.
- **Dropped blocks.** One that's dropped instead of freed still counts as live.

## What's only tested, or checked at run time
- `with_cache` closes its cache even if the work fails, a thread can open again after that work was stopped, and a block can be freed to another depot. Those are tested. That `stats()` doesn't panic is only tested too.
- That busy threads settle is only tested, with drawn settings, changes to the allowance, limits and orders of calls, and with a latecomer's full load in test/latecomer.stet. The proofs cover each step on the way.
- Threads that act at the same time are tested in simulated orders, and by eight real threads in test/stress.stet. In test/overload.stet, four real threads make 2 million tries at a limit of 100,000. In test/declines.stet, one makes a million, and gives each decline its own buffer. In test/allowance_changes.stet, eight keep changing the allowance while they surge.
- That a worker which is a thread is about as fast as `main` is tested in test/workers.stet. The costs in the slow places were only measured by hand.
- That other threads aren't held up while memory goes back was only measured by hand. Lowering the limit by 2 million blocks took 110 to 140 ms, and no other call waited more than 3 ms.
- A test against a model, in tests/model.tests, checks the counts and the statistics a second way, and follows every block by a serial number, as far as its size allows. It draws steps for blocks of 0, 1, 8 and 4,096 bytes.
- Each visit, checkpoint and close checks that this depot opened the cache, and panics if not, which ends the program. A call that takes no lock doesn't touch the depot, and so doesn't check it.
