# Reviews

## 2027-01-08, at 473ef2e
One bug was found. It needs settings far from the defaults.

### Bug: a switch that's limited to 1,000 blocks runs out of memory
**Input.** The switch relies on the limit, and makes `allowance` and `max_capacity` as large as they go. It's at its limit, and blocks come back one at a time.

```stet
import local/magazines { Block, Depot, Settings, set_limit, with_cache }

locked port Buffers = Depot<512>

fn main() {
  most = Int.max_value()
  with Buffers = Depot<512>.new(Settings { threads: 2, allowance: most, max_capacity: most }) {
    set_limit(Buffers, 1000)
    with_cache(Buffers, 0, (edit cache) => {
      var pending = List<Block<512>>()
      for message in 0..2000 {
        if take cache.try_allocate(Buffers) is some(payment) { pending.push(payment) }
        if pending.size == 1000 {
          with_cache(Buffers, 1, (edit other) => other.free(Buffers, pending.remove(0)))
        }

        if message % 100 == 0 { cache.checkpoint(Buffers) }
      }
    })
  }
}
```

**The right answer.** It ends normally, in a few megabytes. `Depot.new` accepts those settings, the blocks never come to more than 512 KB, and the limit is there so that an overloaded switch sheds load and keeps running.

**What it did.** The try for message 1,254 ended the program with "The program ran out of memory" and exit code 102, on a machine with 23 GB. The peak was 1,000 blocks, and thread 0's capacity was 2,147,483,648.
- One thread is enough, with the same `allowance` and `max_capacity`. Raising the limit by one before each try crashed it at a limit of 261.
- With a `max_capacity` of 1,000,000,000 it finishes, but uses 530 MB. With 1,000,000 or the default it uses about 2 MB.
- It didn't happen on two real threads that both kept their caches open, at four paces of checkpoints and frees.

### For the owner to decide
README.md or NOTES.md names each of these, so they aren't counted as bugs. Each was tried, and could hurt a switch. The worst is first.

1. **Panics use up the limit for good.** With a limit of 1,000 and the default capacities, each request that panicked in `with_cache` while it held one block left 8 in the total. After 125 of them, a try was refused with no block live or idle, and only a higher limit would end that. The statistics don't say how many were lost. Should such blocks leave the total?
2. **The nightly lowering may never work.** One thread that kept up bursts of 5,000 refused a lowering to 256 at all of 1,000 checkpoints. One that sleeps refuses it too. This is NOTES.md's open question.
3. **Until a checkpoint, declines can still let payments past the limit.** Two threads freed each other's decline buffers, and made no checkpoint. At a limit of 1,000 they accepted 100,496 payments in 200,000 tries. Should there be a bound that doesn't depend on the timer?
4. **A reused block isn't wiped.** Thread 1 read the `4111` that thread 0 had written and freed. Is that acceptable for card data?
5. **A low limit can starve a thread.** With a limit of 8, an idle thread kept all 8 blocks, and another was refused 1,000 times out of 1,000, with checkpoints on both. `set_limit` accepts such a limit without warning.
6. **Another depot's blocks can defeat the limit.** After 1,000 of them were freed to a depot and trimmed, its tries had 2,000 blocks live at a limit of 1,000, and its total showed 1,000.
7. **A thread's idle bytes in the statistics lag.** They showed 131,584 while it held 237,568. A stopped thread still shows as open, with the bytes that it held.

### What else was tried, with nothing wrong
All of it ran from a separate project that imports the package.
- Eight real threads changed the limit and the allowance, trimmed and reopened while they stamped and checked every block. No block had two owners, and the refusals and the total added up.
- Busy threads settled within a factor of two in all of 20,000 drawn depots, with odd capacities and changes to the allowance, some down to exactly what was granted.
- Four threads ran 6,000 requests with limits on memory and CPU, of which over 3,000 were stopped, some in the middle of an allocation. Every thread opened again, and all capacity came back.
- Neither 5 million openings nor 100,000 panics leaked memory.
- After a surge of 1 GB, a lowering and a trim, the process still held the 1 GB at first, and 12 MB or less 12 s later.
- Blocks of 3 bytes, 1,500 bytes, 64 KB, 1 MB and 16 MB worked, on other cores and in an isolated call.

A `keep` of -1 or `Int.max_value()` for `trim` panics in the caller, since it isn't a `Size`. That's its signature, but README.md said that a trim was proved not to panic, and is corrected in the next commit.
