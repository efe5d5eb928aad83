# magazines
This package allocates buffers of one size, called *blocks*, for threads that have sharp surges, such as a payment switch's. The usual allocation takes no lock.

Each thread has a *cache* of two *magazines*, which are small stacks of free blocks. When both are empty or both are full, the thread makes a *visit* to a shared, locked *depot*, and swaps one. A thread that visits often gets larger magazines, out of an overall *allowance*. One that goes quiet gives that capacity back at its *checkpoints*, which are calls that it makes at a regular interval. You can also set a *limit* on the blocks, so that an overloaded switch declines work and keeps running.

## Using it
Add the package with `stet add PATH-TO-THIS-FOLDER local/magazines`, and put the line `may use tasks` under its entry in your package.stet. It needs that to tell caches apart, and starts no task.

Make one depot, open a cache on each thread, and allocate and free through that:

```stet
import cores
import local/magazines { Depot, Settings, with_cache }

// The depot holds blocks of 512 bytes. For another size, make another port.
locked port Buffers = Depot<512>

fn main() {
  // Four threads use the depot, and their magazines may hold 4,096 blocks between them.
  with Buffers = Depot<512>.new(Settings { threads: 4, allowance: 4096 }) {
    reports = cores.map([0, 1, 2, 3], thread => with_cache(Buffers, thread, (edit cache) => {
      for message in 0..100_000 {
        var buffer = cache.allocate(Buffers)
        buffer.bytes()[..4].copy_from("0200")
        cache.free(Buffers, buffer)

        // A real program calls this from a timer, so that it runs when there's no work too.
        if message % 1000 == 0 { cache.checkpoint(Buffers) }
      }

      Buffers.stats().threads[thread]
    }))

    for thread, stats in reports {
      Console.print("thread {thread}: visits {stats.depot_visits}, idle bytes {stats.idle_bytes}")
    }
  }
}
```
It prints this. Each thread took the lock for just one of its 100,000 allocations, and has eight free blocks in hand.

```
thread 0: visits 1, idle bytes 4096
thread 1: visits 1, idle bytes 4096
thread 2: visits 1, idle bytes 4096
thread 3: visits 1, idle bytes 4096
```

To watch magazines grow and shrink through a day, run `stet build demo/main.stet -o tmp/demo && tmp/demo`.

There are four things to know from the start:
- **A reused block isn't wiped,** so `fill(0)` one that held a secret. A new block is all zeros.
- **Make checkpoints regularly on every thread.** One that sleeps keeps its capacity and its blocks.
- **Hold a cache for the life of its thread, and not in a pool's worker, a server's request or background job, or a `tasks.isolated` call.** A surge there is from 10 to 6,000 times as slow (see "Where a cache is slow").
- **Give each call the depot that opened its cache.** With another, the next call that takes the lock panics, which ends the program. A call that takes no lock doesn't notice.

## What's proved
These are proved for any number of threads on one depot of 512-byte blocks, making any calls in any order, one whole call at a time.

- **No block goes missing.** Every block that was made is in use, in one thread's magazines, in the depot, given back to the heap, or lost with work that was stopped. No call duplicates a free block or writes to it. New blocks are zeroed, and are made only when the depot has run out.
- **The usual calls take no lock.** An allocation takes it only if the thread has no free block, and a free only if the thread has no space. So alternating the two visits the depot only on the first call, if at all, and neither a checkpoint nor a new allowance spoils that. Between visits and checkpoints, blocks come back newest first.
- **The magazines stay within the allowance,** even when you change it, and none holds more than its capacity. Whatever the others do, a thread that has no cache can open one.
- **Only a thread that visits often gets larger magazines.** Threads grow, shrink and wait for one another exactly when "How magazines change size" says.
- **An allocation that may be refused never takes the depot over its limit.** It's refused, and blocks are made and given back for the limit's sake, exactly when "How the limit works" says.
- **Idle blocks can't use up the limit,** if you set it as "Shedding load" advises, before any allocation, and neither change it nor lose blocks. A visit then finds the depot empty and at its limit only when at least half that many blocks are in use.
- **A block that's lent to work is freed once,** whether the work returns or fails.
- **Blocks that a panic in `with_cache` loses stop counting** when their thread opens again, if the work neither passed on a block nor was handed one.
- **Making a depot and changing its allowance fail exactly when this page says,** and a change alters that one setting and nothing else. A trim leaves the depot with `keep` blocks, or all that it had if that's fewer.
- **The statistics are right,** and so is `cache.idle_bytes()`.
- **Opening, allocating, freeing, a checkpoint and closing don't panic** on the cache's own depot, unless a count overflows 64 bits or memory runs out. Nor do `set_allowance`, `set_limit` and `trim`, except that a negative limit panics, and so does a `keep` that's negative or over 2^56.

## What's only tested
- **Other block sizes.** Stet proves one size at a time. For 0, 1 and 4,096 bytes, `stet prove` covers only each function's own claims. A test against a model checks whole programs at 0, 1, 8 and 4,096 bytes, and follows every block by a serial number, as far as its size allows. To prove all of the above for your size, run `slow/sizes.sh 1500`.
- **Calls that overlap.** The proofs rely on the runtime's lock, but real calls overlap in the work that each does on its own magazines. That's tested in simulated orders, and by up to eight real threads that surge, overload a limit and change the allowance. `stats()` on another thread may count a visit, and its new blocks, just before that call finishes. Likewise, it counts memory as given back just before it goes.
- **Busy threads settle** at sizes that are within a factor of two. The proofs cover each step on the way, and tests draw the settings, limits, changes to the allowance and orders of calls.
- **Work that fails or is stopped.** It's only tested that `with_cache` closes its cache when the work fails, and that a thread can open again once its stopped work has really ended, and no sooner. A stop in the middle of a call can leave blocks counted that were never made, and it's only tested that those stop counting too. So is that lent work runs only with a block, and that its result or failure reaches the caller.
- **Memory.** The proofs count blocks and capacity, and not bytes. A magazine reserves a pointer for each block that it could hold, so **a huge `min_capacity` can run out of memory whatever the limit is.** That a limited switch with a huge `allowance` and `max_capacity` stays within a few megabytes is tested.
- **One owner for each block.** The proofs tell blocks apart by their bytes, and count a dropped one as still in use. It's the compiler that refuses a double free, a use after a free, and a cache that isn't closed, and a script checks that it still does.
- **A block can be freed to another depot.** That `stats()` doesn't panic is only tested too.
- **A worker that's a thread is about as fast as `main`.** The other times on this page were only measured by hand, and so was that other threads aren't held up while memory goes back.

## Calls and settings
| Call | What it does | Takes the lock |
|-|-|-|
| `with_cache(depot, thread, work)` | Opens a thread's cache for `work`, and closes it afterward. To keep one yourself, use `Cache.open` and `cache.close`. | Yes |
| `cache.allocate(depot)` | Returns a block. It's never refused, since blocks are made when the depot runs out, even over its limit. | If both magazines are empty |
| `cache.try_allocate(depot)` | Makes a *try*, which is an allocation that returns none if the limit refuses it. | If both are empty |
| `cache.free(depot, block)` | Takes back a block, which any thread may have allocated. | If both are full |
| `cache.try_with_block(depot, work)` | Tries for a block, lends it to `work`, and frees it afterward. | As the try and the free do |
| `block.bytes()` | Gives the block's memory, to read or to write. | No |
| `cache.capacity()`, `cache.idle_bytes()` | Return the size of each magazine, and the memory that they hold now. | No |
| `cache.checkpoint(depot)` | Ends the thread's period for counting visits, and gives back capacity or blocks if it should. | Yes |
| `depot.stats()` | Returns each thread's visits, refused tries, capacity and idle bytes, and the depot's own figures. | Yes |
| `trim(depot, keep)` | Gives the depot's idle blocks back to the heap, apart from `keep` of them, and returns how many went. | Yes |
| `set_limit(depot, limit)` | Sets the limit to a number of blocks, 0 or more, or lifts it if given `none`. A depot starts with none. | Yes |
| `set_allowance(depot, blocks)` | Raises or lowers the allowance. | Yes |

The last four need no cache. Only an allocation, a try or a free that takes the lock counts as a visit.

| Setting | Default | Meaning |
|-|-|-|
| `threads` | | How many threads there are, which is at least 1. They're numbered from 0. |
| `allowance` | | How many blocks all magazines can hold together. It has to cover `2 * min_capacity * threads`. It's the only setting that can be changed later. |
| `min_capacity`, `max_capacity` | 8, 1024 | The bounds on one magazine, in blocks. A cache opens at `min_capacity`, which is from 1 to `max_capacity`. |
| `visit_threshold` | 8 | How many visits a thread can make between two checkpoints before its magazines grow. It can't be negative. |

In the statistics, a thread's idle bytes and refusals are as of its latest visit, checkpoint or close. Refusals since then are lost if its work is stopped. `granted` is how much of the allowance the threads have now. The `total` rises by one for each block that's made, and falls by one for each that the depot gives back to the heap or writes off (see "Stopped work"), but never below 0. The `peak` is the highest total so far.

A pattern that takes `Stats` apart needs `..`, as in `Stats { total, peak, .. } = Buffers.stats()`. One that names every field stops building whenever a statistic is added, as `written_off` was.

## How magazines change size
A capacity *fits* if there's no limit, or if `4 * capacity * threads` is no more than the limit. That stops magazines from keeping most of the blocks idle.

**Magazines double at a visit.** A thread *earns* a doubling at a visit that puts it above the threshold, counting since its last checkpoint or doubling, if the doubled capacity fits and is within `max_capacity`. It then doubles if it has *room*, which means that the allowance covers what's granted, its own doubling, and one doubling for each smaller thread that's waiting.

A thread is *waiting* from a visit at which it earns a doubling but has no room. It stops when it doubles, when its cache is closed or taken back, or at a checkpoint of its own that ends a period with no more visits than the threshold. Waiting earns nothing by itself.

**Magazines halve at their thread's checkpoint,** down to `min_capacity`. That happens just once at each, if any of these is true:
- The thread was *quiet*, which means that its visits in that period came to at most a quarter of the threshold.
- Its capacity doesn't fit.
- It has to *give way* to a waiting thread that has at most a quarter of its capacity, and has no room.

A thread that's halved keeps its newest blocks, up to one new magazine's worth, and the depot gets the rest.

## Shedding load
Set a limit on the total. Then use `try_allocate` for work that you can decline, and `allocate` for what you owe. Here an issuer has stalled:

```stet
import local/magazines { Block, Depot, Settings, set_limit, with_cache }

locked port Buffers = Depot<512>

fn main() {
  with Buffers = Depot<512>.new(Settings { threads: 1, allowance: 4096 }) {
    set_limit(Buffers, 1000)
    with_cache(Buffers, 0, (edit cache) => {
      var pending = List<Block<512>>()
      for _ in 0..5000 {
        match cache.try_allocate(Buffers) {
          some(payment) => pending.push(payment)
          none => {
            var decline = cache.allocate(Buffers)
            decline.bytes()[..4].copy_from("0210")
            cache.free(Buffers, decline)
          }
        }
      }

      // This brings the thread's refusals in the statistics up to date.
      cache.checkpoint(Buffers)
      Console.print("accepted {pending.size}, declined {Buffers.stats().threads[0].refusals}")

      // The payments time out. Each is owed a reversal, so those go over the limit.
      reversals = List.filled_by(pending.size, _ => cache.allocate(Buffers))
      for buffer in take reversals { cache.free(Buffers, buffer) }
      for buffer in take pending { cache.free(Buffers, buffer) }
      cache.checkpoint(Buffers)
      Console.print("total {Buffers.stats().total}, peak {Buffers.stats().peak}")
    })
  }
}
```
It prints `accepted 1000, declined 4000`, and then `total 1000, peak 2000`.

**Set the limit to at least `4 * min_capacity * threads`.** The magazines then hold at most half of it. Setting it resizes nothing, so magazines that grew beforehand take a few checkpoints to fit. A lower limit is allowed, but idle blocks can then keep every try refused.

**The depot can't see a block that's dropped, or freed to another depot.** Such a block stays in its maker's total, and adds to no other. Raising the limit makes up for it.

### How the limit works
- A visit for blocks takes the depot's first, and then fills a magazine as far as the limit allows. It's *dry* if the depot has no block, and the total is at or over the limit. A try is then refused, and an ordinary allocation makes just one block.
- A dry visit counts in the statistics, but not toward the threshold or against being quiet. It never doubles a thread, or starts or ends its wait.
- At the end of each visit, checkpoint or opening, a thread notes the *excess*, which is how far the total is then over the limit, or 0. A try by a thread that holds free blocks gets one only if it holds more than that. Otherwise it's refused, with no lock and no visit. So a decline's buffer lets no new payment in.
- At its checkpoint a thread *hands in* if the total is over the limit, or if any thread has made a dry visit since this cache's last checkpoint or opening. It keeps its newest blocks, up to `min_capacity` of them, and the depot gets the rest.
- While the total is over the limit, the depot keeps no idle block. The call that lowers the limit or brings blocks gives back to the heap no more than it takes to reach the limit. It does that after it has let go of the lock: lowering the limit by 2 million blocks took 110 to 140 ms, and no other call waited more than 3 ms.

If the limit is set before any allocation and never changed, and no block is lost, two more things follow, and are proved. The magazines together have capacity for at most half the limit, or `2 * min_capacity * threads` if that's more, however large `allowance` and `max_capacity` are. And with one thread, a try succeeds exactly when fewer blocks than the limit are in use. With more that isn't so, since each keeps free blocks of its own.

**A thread can act on old news until its next visit or checkpoint,** since nothing else changes the excess that it noted, not even a new limit. So its tries can still be refused after the limit is raised or lifted. They can also still get blocks after it's lowered, or after other threads have gone over it, including blocks that those made and this one freed.

## Work that can fail
A function that fails drops the blocks that it holds, and those stay in the total until they use up the limit. So give work that can fail a lent block:

```stet
import local/magazines { Depot, Settings, set_limit, with_cache }

locked port Buffers = Depot<512>

data BadMessage {}

fn handle(message: Int, edit buffer: [u8]) {
  buffer[..4].copy_from("0200")
  if message % 100 == 0 { fail BadMessage {} }
}

fn main() {
  with Buffers = Depot<512>.new(Settings { threads: 1, allowance: 4096 }) {
    set_limit(Buffers, 1000)
    with_cache(Buffers, 0, (edit cache) => {
      var failed = 0, declined = 0
      for message in 0..200_000 {
        handled = cache.try_with_block(
          Buffers,
          (edit _, edit buffer) => handle(message, edit buffer),
        ) catch BadMessage(_) {
          failed += 1
          continue
        }

        if handled is none { declined += 1 }
      }

      Console.print("failed {failed}, declined {declined}, total {Buffers.stats().total}")
    })
  }
}
```
It prints `failed 2000, declined 0, total 8`.

The work's first argument is the cache, which it can use meanwhile, and its second is the block's bytes, so it can't free the block, keep it or pass it on. The call returns the work's result, or passes on its failure once the block has been freed. If the try is refused, the work isn't run, and the call returns none. A block that the work allocates for itself is still its own to free.

### Stopped work
If a panic or a request's limit can stop the work, open its cache with `with_cache`. **A cache from `Cache.open` would stay open for good.**

The blocks that stopped work held go back to the heap. That thread's next open takes the cache back, with its capacity, and *writes off* its blocks. The total falls by those that the cache got at its visits, less those that it gave up at visits and checkpoints. That never raises the total, or takes it below 0. `stats().written_off` is how far the total has ever fallen this way.

That's exact for work that kept its blocks to itself. The depot can't know which blocks went, so it miscounts in two cases, and the error lasts:
- **The work passed blocks on.** They're written off though they still exist, so the total is too low, and tries can get that many more than the limit. A cache that has long accepted payments for another thread to free takes the total all the way to 0.
- **The work was handed some,** by another thread or an earlier cache. The total stays too high by up to that many, as it does for dropped blocks.

## Changing the allowance
Any thread can call `set_allowance` while the switch runs. Here it's raised for the busy hours, and lowered for the night:

```stet
import local/magazines { Depot, Settings, set_allowance, trim, with_cache }

locked port Buffers = Depot<512>

// Returns false if the threads haven't given enough back yet.
fn lower_allowance(blocks: Int) -> Bool {
  set_allowance(Buffers, blocks) catch :below_granted(granted) {
    // Go as low as it can for now, so that what has come back isn't granted again.
    set_allowance(Buffers, granted) catch :below_granted(_) {}
    return false
  }

  true
}

fn main() {
  with Buffers = Depot<512>.new(Settings { threads: 1, allowance: 64 }) {
    with_cache(Buffers, 0, (edit cache) => {
      set_allowance(Buffers, 4096)
      surge = List.filled_by(10_000, _ => cache.allocate(Buffers))
      for buffer in take surge { cache.free(Buffers, buffer) }
      Console.print("allowance {Buffers.stats().allowance}, granted {Buffers.stats().granted}")

      // A real program tries again from a timer, while each thread makes its own checkpoints.
      while not lower_allowance(64) { cache.checkpoint(Buffers) }
      trim(Buffers, keep: 0)
      Console.print("allowance {Buffers.stats().allowance}, granted {Buffers.stats().granted}")
    })
  }
}
```
It prints `allowance 4096, granted 2048`, and then `allowance 64, granted 64`.

- A change fails with `:too_small` if a new depot would reject that allowance. Otherwise it fails with `:below_granted(granted)` if more than that is granted now. One that fails changes nothing.
- **So a lowering may have to wait** until quiet threads have given capacity back. One that stays busy, sleeps or was stopped can keep it out of reach for as long as that lasts.
- A change resizes no magazine and ends no wait. From then on, whether a thread has room is judged by the new allowance.
- A lowering frees no memory by itself. The blocks that shrinking threads give up go to the depot, and `trim` gives those back to the heap.

## Speed
bench/day.stet is a payment switch's day: four threads handle 10 million messages each, with 1 to 100,000 in flight, and free some of each other's buffers. On four cores a day takes about 0.27 s and 160 MB. Most of the time goes to the caller's own loop and its cache misses, and most of the memory to the blocks that a surge has in flight. To run it: `stet build bench/day.stet -o tmp/day && tmp/day`.

These are nanoseconds for an allocation and its free on each thread, from bench/main.stet on four cores. A thread allocates a burst of 512-byte blocks, and then frees them. The times with contention vary a good deal from run to run.

| | 1 thread, bursts of 1 | 1 thread, 1,000 | 4 threads, 1 | 4 threads, 1,000 | 4 threads, 100,000 |
|-|-:|-:|-:|-:|-:|
| Adaptive magazines | 2.3 | 3.5 | 2.4 | 4.1 | 11 |
| Magazines fixed at 8 | 2.3 | 10 | 2.7 | 150 | 260 |
| One locked free list | 10 | 10 | 350 | 340 | 420 |
| The system's heap, zeroing each block | 12 | 24 | 15 | 110 | 140 |

A block's first bytes are prefetched shortly before it's allocated. That pays in the switch's day, but not in these bare bursts, where it costs adaptive magazines about 1 ns at 1,000 blocks, and 5 ns or more at 100,000.

### Where a cache is slow
Work that a panic can stop by itself has a heap of its own. Stet copies whatever passes between that heap and a locked value, so each visit, checkpoint and close there copies every block that the cache holds or gets, and holds up other threads while it does. Calls that take no lock copy nothing. These are the slow places, along with any task that they start, and whatever a library runs in one:
- A pool's worker, from `tasks.workers` or `feed_workers`, even one that keeps its cache for life.
- A server's request, connection or background job, since a server runs those in pools.
- A call of `tasks.isolated` or `tasks.isolated_yielding`.

**Call `trim` and `set_limit` outside those places too,** since the blocks that they give back are first copied into the work's own memory.

These are nanoseconds for an allocation and its free, in surges of 5,000 with a checkpoint after each, from bench/places.stet:

| Where the cache is | 64 bytes | 512 | 4,096 | 65,536 |
|-|-:|-:|-:|-:|
| `main` | 5 | 6 | 6 | 8 |
| A thread of `cores.each` | 5 | 6 | 8 | 10 |
| A thread of `cores.with_threads` | 7 | 7 | 8 | 10 |
| A pool's worker | 65 | 220 | 1,900 | 48,000 |
| `tasks.isolated` | 65 | 210 | 1,900 | 45,000 |

So 50 such surges of 64 KB blocks take about 0.2 s in `main`, nearly all of it to make the blocks, and 12 s in a pool's worker. A depot that the worker provides for itself is fast there, but no other thread can share it.

**To keep a daemon's workers fast, make them threads,** and isolate only what may panic:

```stet
import cores
import queue
import tasks
import local/magazines { Depot, Settings, with_cache }

const workers = 4

locked port Buffers = Depot<4096>
locked port Jobs = queue.Queue<Int> { handle }

fn jobs(take request: queue.Request<Int>) -> queue.Response<Int> { Jobs.handle(request) }

fn amount_in(message: [u8]) -> Int { message.be32(0) else panic("a short message") }

// Each worker is a thread, and keeps its cache for life.
fn work(thread: Int) {
  with_cache(Buffers, thread, (edit cache) => {
    while queue.pop(jobs) is :ok(count) {
      batch = List.filled_by(count, _ => cache.allocate(Buffers))

      // What may panic can still be isolated. It reads the blocks where they are, with no copy.
      _ = tasks.isolated(() => batch.sum(buffer => amount_in(buffer.bytes()))) catch stop {
        Log.line("a batch was stopped: {stop}")
        0
      }

      for buffer in take batch { cache.free(Buffers, buffer) }

      // A real program calls this from a timer, so that it runs when there's no work too.
      cache.checkpoint(Buffers)
    }
  })
}

fn main() {
  with Buffers = Depot<4096>.new(Settings { threads: workers, allowance: 8192 }),
      Jobs = queue.Queue<Int>.new(64) {
    cores.each(workers + 1, thread => if thread < workers {
      work(thread)
    } else {
      // A real daemon gets its jobs from a socket.
      for _ in 0..100 { _ = queue.put(jobs, 1000) }
      queue.close(jobs)
    })

    stats = Buffers.stats()
    Console.print("{stats.total - stats.depot_idle_bytes / 4096} blocks are still out")
  }
}
```
It prints `0 blocks are still out`. The isolated call can read blocks but not change them, so have it return what to write. A panic anywhere else in such a worker ends the program.

## Working on the package
Run `stet test --fix` after each edit. A change has to pass `stet prove --thorough`, and then `stet test --thorough --scripts`, which take a few minutes together. If it touches a claim or proved code, run `slow/sizes.sh` too. That proves the laws again for blocks of 0, 1 and 4,096 bytes, and takes over a minute for each.

| Where | What belongs there |
|-|-|
| x.tests, beside x.stet | Tests of that one module, which can see its private parts. |
| tests/ | Tests through the package's calls, with a file for each subject. The model is in model.tests, and what the tests share is in helpers.tests. |
| test/ | Scripts, for what needs real threads, a full load or the compiler. One runs the examples on this page. |
| proved.stet and laws/ | Claims about several calls or whole programs. A claim about one function goes in that function. |

NOTES.md has the rules that must always hold, and the small ones that this page leaves out.
