# Reviews

## 2027-01-08, at 473ef2e
One bug was found. It needs settings far from the defaults.

### Bug: a switch that's limited to 1,000 blocks runs out of memory
**Input.** The switch relies on the limit, and makes `allowance` and `max_capacity` as large as they go. It's at its limit, and blocks come back one at a time.

```stet
import local/magazines { Block, Depot, Settings, set_limit, with_cache }

locked port Buffers = Depot<512>

fn main() {
  most = Int.max_value()
  with Buffers = Depot<512>.new(Settings { threads: 2, allowance: most, max_capacity: most }) {
    set_limit(Buffers, 1000)
    with_cache(Buffers, 0, (edit cache) => {
      var pending = List<Block<512>>()
      for message in 0..2000 {
        if take cache.try_allocate(Buffers) is some(payment) { pending.push(payment) }
        if pending.size == 1000 {
          with_cache(Buffers, 1, (edit other) => other.free(Buffers, pending.remove(0)))
        }

        if message % 100 == 0 { cache.checkpoint(Buffers) }
      }
    })
  }
}
```

**The right answer.** It ends normally, in a few megabytes. `Depot.new` accepts those settings, the blocks never come to more than 512 KB, and the limit is there so that an overloaded switch sheds load and keeps running.

**What it did.** The try for message 1,254 ended the program with "The program ran out of memory" and exit code 102, on a machine with 23 GB. The peak was 1,000 blocks, and thread 0's capacity was 2,147,483,648.
- One thread is enough, with the same `allowance` and `max_capacity`. Raising the limit by one before each try crashed it at a limit of 261.
- With a `max_capacity` of 1,000,000,000 it finishes, but uses 530 MB. With 1,000,000 or the default it uses about 2 MB.
- It didn't happen on two real threads that both kept their caches open, at four paces of checkpoints and frees.

### For the owner to decide
README.md or NOTES.md names each of these, so they aren't counted as bugs. Each was tried, and could hurt a switch. The worst is first.

1. **Panics use up the limit for good.** With a limit of 1,000 and the default capacities, each request that panicked in `with_cache` while it held one block left 8 in the total. After 125 of them, a try was refused with no block live or idle, and only a higher limit would end that. The statistics don't say how many were lost. Should such blocks leave the total?
2. **The nightly lowering may never work.** One thread that kept up bursts of 5,000 refused a lowering to 256 at all of 1,000 checkpoints. One that sleeps refuses it too. This is NOTES.md's open question.
3. **Until a checkpoint, declines can still let payments past the limit.** Two threads freed each other's decline buffers, and made no checkpoint. At a limit of 1,000 they accepted 100,496 payments in 200,000 tries. Should there be a bound that doesn't depend on the timer?
4. **A reused block isn't wiped.** Thread 1 read the `4111` that thread 0 had written and freed. Is that acceptable for card data?
5. **A low limit can starve a thread.** With a limit of 8, an idle thread kept all 8 blocks, and another was refused 1,000 times out of 1,000, with checkpoints on both. `set_limit` accepts such a limit without warning.
6. **Another depot's blocks can defeat the limit.** After 1,000 of them were freed to a depot and trimmed, its tries had 2,000 blocks live at a limit of 1,000, and its total showed 1,000.
7. **A thread's idle bytes in the statistics lag.** They showed 131,584 while it held 237,568. A stopped thread still shows as open, with the bytes that it held.

### What else was tried, with nothing wrong
All of it ran from a separate project that imports the package.
- Eight real threads changed the limit and the allowance, trimmed and reopened while they stamped and checked every block. No block had two owners, and the refusals and the total added up.
- Busy threads settled within a factor of two in all of 20,000 drawn depots, with odd capacities and changes to the allowance, some down to exactly what was granted.
- Four threads ran 6,000 requests with limits on memory and CPU, of which over 3,000 were stopped, some in the middle of an allocation. Every thread opened again, and all capacity came back.
- Neither 5 million openings nor 100,000 panics leaked memory.
- After a surge of 1 GB, a lowering and a trim, the process still held the 1 GB at first, and 12 MB or less 12 s later.
- Blocks of 3 bytes, 1,500 bytes, 64 KB, 1 MB and 16 MB worked, on other cores and in an isolated call.

A `keep` of -1 or `Int.max_value()` for `trim` panics in the caller, since it isn't a `Size`. That's its signature, but README.md said that a trim was proved not to panic, and is corrected in the next commit.

## 2027-01-08, at db16bb9
One new bug was found, and a gap in the rules that matters more (the first one for the owner). The code hasn't changed since the review above, so its bug is still open.

### Bug: in a pool's worker, a fraction of a second's work takes minutes
**Input.** A daemon's worker holds one cache for its whole life, outside any server request or `tasks.isolated` call, as README.md advises. The blocks are 64 KB, and the capacities are the defaults. The same surges run first in `main`, and then in the worker.

```stet
import queue
import local/magazines { Depot, Settings, with_cache }

locked port Buffers = Depot<65536>

fn surges(thread: Int) {
  start = Clock.monotonic()
  with_cache(Buffers, thread, (edit cache) => {
    for _ in 0..500 {
      blocks = List.filled_by(5000, _ => cache.allocate(Buffers))
      for block in take blocks { cache.free(Buffers, block) }
      cache.checkpoint(Buffers)
    }
  }) catch _ {
    panic("the thread is free")
  }

  Console.print("{Clock.monotonic() - start}")
}

fn main() {
  with Buffers = Depot<65536>.new(Settings { threads: 1, allowance: 4096 }) {
    surges(0)
    queue.Queue<Int>.new(1).feed_workers(produce: put => { _ = put(0) }, work: surges)
  }
}
```

**The right answer.** The two times are about the same, since SPEC.md has threads trade whole magazines, and the program keeps out of the two places that README.md calls slow. Even for those, README.md says only "15 times as slow".

**What it did.** It took 0.23 s in `main`, and 123 s in the worker. `tasks.workers` and `tasks.isolated` were about as slow.
- Once warmed up, the worker was about 20 times as slow at 512 bytes, 200 times at 4,096 and 4,500 times at 64 KB.
- At 64 KB, using no allocator at all was over 4 times as fast: the same worker just filled a new list for each buffer.
- It holds up other threads too. `stats()` on another core waited up to 31 ms, where it waited 0.025 ms beside the same surges in `main`.
- The threads of `cores.each` and `cores.with_threads` were as fast as `main`.

### For the owner to decide
These follow the rules as written, so they aren't counted as bugs. Each was tried, and the worst is first.

1. **A switch with one payment in flight can decline most of them.** One thread accepts payments and another frees them, which is an ordinary pipeline. The limit is far above `min_capacity * threads`, as README.md advises.

   ```stet
   import local/magazines { Depot, Settings, set_limit, with_cache }

   locked port Buffers = Depot<512>

   fn main() {
     with Buffers = Depot<512>.new(Settings { threads: 2, allowance: 4096 }) {
       set_limit(Buffers, 1000)
       with_cache(Buffers, 0, (edit reader) => with_cache(Buffers, 1, (edit writer) => {
         for message in 1..=1_000_000 {
           if take reader.try_allocate(Buffers) is some(payment) { writer.free(Buffers, payment) }
           if message % 10_000 == 0 {
             reader.checkpoint(Buffers)
             writer.checkpoint(Buffers)
           }
         }
       }))

       Console.print("declined {Buffers.stats().threads[0].refusals}")
     }
   }
   ```
   It prints `declined 783360`. The freeing thread earns magazines that hold every block that the limit allows, and keeps them until its checkpoint, over and over.
   - Two real threads, at 50,000 payments a second with a queue of 8 between them, declined 56% with checkpoints every 100 ms, and 93% with one a second. At 10 ms they declined none.
   - A limit of 2,048 declined 563,096, and one of 2,049 declined none. Nor did a `max_capacity` of 256 or 8, so it's the adapting that does the harm.

   Should a thread grow so large while there's a limit, or hand in sooner? If the rules stay, README.md's advice is too low: the limit has to cover what's in flight and what the magazines can grow to hold.
2. **Ordinary failures use up the limit for good, with no panic.** A handler failed on 1 message in 100 while it held its block, as any failing call after an allocation would. At a limit of 1,000, every try after message 100,000 was refused, with no block in use. `stet check` gave no warning. Should a block have to be freed, as a cache has to be closed?
3. **A trim inside a request doubles the memory first.** Trimming 512 MB in an isolated call took the process from 526 MB to 1,091 MB. With a memory limit of 8 MB on the call, `trim` and `set_limit` each did the same, and were then reported as stopped, though both had taken effect. README.md says to call them outside a request, but an operator's route is a likely place for them.
4. **Passing the wrong depot goes unnoticed until a surge, and then ends the program.** Freeing 5 blocks with another depot's port worked. Freeing 5,000 exited with 101, even inside `tasks.isolated`.
5. **One panic under `Cache.open` costs a thread for good.** It couldn't open again, and the 2,048 of the allowance that it had earned held off a lowering. No call takes it back.

### What else was tried, with nothing wrong
All of it ran from separate projects that import the package.
- A real HTTP server on four cores took 10,000 requests from 12 callers at once, each stamping and checking its blocks across a wait. Of those, 505 panicked and 114 hung up. No block had two owners, every thread opened again, and all capacity came back.
- 20,000 surges in one isolated call stayed within its memory limit of 8 MB. A negative limit stopped only the call that set it.
- Returning blocks one cache at a time, and then trimming or limiting them away one at a time, took 4 times as long for 4 million as for 1 million. 1,000 days of surges and trims used no more memory than 100.
- `slow/sizes.sh 1500` passed, in 3 minutes. So did `stet release` of a program with blocks of that size, and a development build with blocks of 16 MB.
