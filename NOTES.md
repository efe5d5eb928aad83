# Notes

## Rules that must always hold
1. No block is handed to two owners, and none goes missing. Every block is live or in exactly one free place, until a trim or the limit gives it back to the heap, or it's lost with stopped work.
2. A thread takes no lock to allocate or to try while it holds a free block, or to free while it has space for one. So once it's warmed up, alternating either kind of allocation with a free never visits the depot. That holds whatever the limit and the allowance do, and even if the thread gives way or hands in.
3. Threads together are never granted more magazine capacity than the allowance, even just after it's changed, and none holds more than it was granted. So lowering the allowance below what's granted fails.
4. Only a thread above the visit threshold gets larger magazines, and only if their capacity fits the limit. One that's quiet, or doesn't fit, gives capacity back at its checkpoint.
5. Busy threads can never leave another with no capacity, or take the room that a smaller waiting thread needs, so one that has given way can't snatch it back. Threads that all stay above the threshold and keep making checkpoints settle, with none holding more than twice another's capacity.
6. Setting the allowance changes only that setting, by which room is judged from then on, and earns no thread anything by itself. So a depot that's changed before any cache is opened behaves just like one that was made that way. A change that fails, or is to the same allowance, changes nothing.
7. An ordinary allocation is never refused. A try is refused only at a dry visit, or when its thread holds free blocks but no more than its noted excess. However many threads try at once, a try never raises the total above the limit, and one that gets a block leaves its thread at least its noted excess of free blocks. So with one thread and a steady limit, a try succeeds exactly when fewer blocks than the limit are live.
8. While the total is over the limit, the depot holds no idle block. Then, or after a dry visit, no open cache keeps more than `min_capacity` blocks past its next checkpoint.
9. Under a steady limit of at least 4 × `min_capacity` × threads, a visit is dry only when at least half as many blocks as the limit are live.
10. If stopped work neither passed on a block nor was handed one, none that it lost stays in the total once its cache is taken back.
11. A lent block is freed exactly once, whether its work returns or fails.
12. The statistics tell the truth about each thread's depot visits, refusals and idle bytes, and about the allowance, the limit, the total, the peak and what's been written off. A refusal that takes no lock shows at its thread's next visit, checkpoint or close, and may be lost if its work is stopped first.

README.md explains the terms. A *steady* limit is one that's set before any allocation and never changed, in a program that has one depot and loses no blocks.

## Other rules
**Capacity**
- A thread whose doubling has to wait, or doesn't fit, keeps its count of visits until its checkpoint. So it doubles at its next visit if it can by then, but after the checkpoint it has to pass the threshold again.
- A doubling that doesn't fit neither starts a wait nor ends one. Fitting counts all of the depot's threads, whether or not they have a cache open.
- A waiting thread goes on waiting if it gives way, sleeps or is stopped. Larger threads give way until there's room for its one doubling, and leave that room free.
- A thread is quiet if it makes few visits, even if its magazines absorb steady work. So one with steady bursts can shrink and grow by turns.
- Each thread's smallest share counts as granted even while its cache is closed.
- The allowance can be lowered to exactly what's granted, even if that takes the room that was left for a waiting thread. Larger threads then give way to it again.

**The limit**
- A refused try isn't an allocation, so it's no part of alternating. A thread that goes on freeing while its tries are refused runs out of space, and then visits.
- A thread with no work keeps up to `min_capacity` blocks, so that it can alternate with no visit. So with a limit of 4 and a `min_capacity` of 4, one thread can hold all 4 idle while another is refused for good. If each holds 4, both are, until one closes or the limit is raised.
- A checkpoint goes by the total as it finds it, before any of the thread's own blocks go back to the heap.
- A dry visit makes each open cache hand in once, even if the limit has been raised or lifted since. A refusal that takes no lock makes none hand in.
- A block that's freed to another depot of the same block size belongs to that one, and giving it back to the heap lowers that one's total, since a block doesn't say who made it. So a depot that's given such blocks, and then trims them, can have more of its own live than its total or its limit.

**Stopped work**
- A stopped `with_cache` counts as open, with its capacity and its blocks, until its own thread next opens. Its cache mustn't be swapped out to be used after its request has ended.
- Only an open cache is written off, along with any blocks that its work had dropped or was lent. A block that's lost after its `with_cache` has ended stays in the total.

**Statistics and memory**
- A thread's visits and refusals carry on from one of its caches to the next.
- A trim keeps the space in the depot's lists, which was up to 16 MB after a surge of 2 million blocks. The heap decides when trimmed memory goes back to the system.
