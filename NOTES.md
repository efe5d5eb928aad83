# Notes

## Rules that must always hold
1. No block is handed to two owners, and none goes missing. Every block is live or in exactly one free place, until a trim or the limit gives it back to the heap, or it's lost with stopped work.
2. A thread takes no lock to allocate or to try while it holds a free block, or to free while it has space for one. So once it's warmed up, alternating either kind of allocation with a free never visits the depot. That holds whatever the limit and the allowance do, and even if the thread gives way or hands in.
3. Threads together are never granted more magazine capacity than the allowance, even just after it's changed, and none holds more than it was granted. So lowering the allowance below what's granted fails.
4. Only a thread above the visit threshold gets larger magazines, and only if their capacity fits the limit. One that's quiet, or doesn't fit, gives capacity back at its checkpoint.
5. Busy threads can never leave another with no capacity, or take the room that a smaller waiting thread needs, so one that has given way can't snatch it back. Threads that all stay above the threshold and keep making checkpoints settle, with none holding more than twice another's capacity.
6. Setting the allowance changes only that setting, by which room is judged from then on, and earns no thread anything by itself. So a depot that's changed before any cache is opened behaves just like one that was made that way. A change that fails, or is to the same allowance, changes nothing.
7. An ordinary allocation is never refused. A try is refused only at a dry visit, or when its thread holds free blocks but no more than its noted excess. However many threads try at once, a try never raises the total above the limit, and one that gets a block leaves its thread at least its noted excess of free blocks. So with one thread and a steady limit, a try succeeds exactly when fewer blocks than the limit are live.
8. While the total is over the limit, the depot holds no idle block. Then, or after a dry visit, no open cache keeps more than `min_capacity` blocks past its next checkpoint.
9. Under a steady limit of at least 4 × `min_capacity` × threads, a visit is dry only when at least half as many blocks as the limit are live.
10. If stopped work neither passed on a block nor was handed one, none that it lost stays in the total once its cache is taken back.
11. A lent block is freed exactly once, whether its work returns or fails.
12. The statistics tell the truth about each thread's depot visits, refusals and idle bytes, and about the allowance, the limit, the total, the peak and what's been written off. A refusal that takes no lock shows at its thread's next visit, checkpoint or close, and may be lost if its work is stopped first.

A *steady* limit is one that's set before any allocation and never changed, in a program that has one depot and loses no blocks.

## Other rules
- A visit is an allocation, a try or a free that takes the lock. Opening, closing, checkpoints, statistics, trimming and setting the limit or the allowance take it too, but aren't visits.
- Magazines double during the visit that passes the threshold, and don't wait for a checkpoint. The count toward the next doubling then starts again.
- A waiting thread keeps its count until its checkpoint, so it grows at its next visit if it has room by then. After its checkpoint it has to pass the threshold again.
- A doubling that doesn't fit neither starts a wait nor ends one. The thread keeps its count until its checkpoint, so it doubles at its next visit if the limit has been raised by then.
- Fitting counts all of the depot's threads, whether or not they have a cache open.
- A thread that gives way while it's waiting goes on waiting, at its new capacity.
- A waiting thread that sleeps or is stopped goes on waiting. Larger threads give way until there's room for its one doubling, and leave that room free.
- A period with only dry visits is a quiet one, so its checkpoint halves the thread and ends its wait.
- Quiet means few visits, even if a thread's magazines absorb steady work. So a thread with steady bursts can shrink and grow by turns.
- A thread that shrinks, for any reason, keeps at most one of its new magazines' worth of blocks.
- Each thread calls its own checkpoint. One that sleeps keeps its capacity and its blocks, and a stopped one keeps its capacity until it opens again.
- The allowance limits magazine capacity, and not the number of blocks.
- An allowance that's too small for a new depot is refused as too small, though it's below what's granted as well.
- The allowance can be lowered to exactly what's granted, even if that takes the room that was left for a waiting thread. Larger threads then give way to it again.
- Setting the allowance doesn't take back a stopped thread's capacity, which counts as granted until that thread opens again.
- A refused try isn't an allocation, so it's no part of alternating. A thread that goes on freeing while its tries are refused runs out of room, and then visits.
- A refusal that takes no lock isn't a dry visit, so by itself it makes no thread hand in.
- A thread with no work keeps up to `min_capacity` blocks, so that it can alternate with no visit. So with a limit of 4 and a `min_capacity` of 4, one thread can hold all 4 idle while another is refused for good. If each holds 4, both are, until one closes or the limit is raised.
- A checkpoint goes by the total as it finds it, before any of the thread's own blocks go back to the heap.
- A dry visit still makes each open cache hand in once, even if the limit has been raised or lifted since.
- Setting or lifting the limit doesn't reset the peak.
- Each thread's smallest share counts as granted even while its cache is closed. A reopened cache starts at that size, and its total of visits carries on.
- A `with_cache` that a panic or a request's limit stopped counts as open until its thread next opens. Its cache mustn't be swapped out to be used after its request has ended.
- A stopped cache's blocks stay in the total until its own thread opens again. Blocks that its work had dropped are written off with the rest.
- Only an open cache is written off. A block that's lost after its `with_cache` has ended stays in the total, as a dropped one does.
- `written_off` counts what the total really fell by, so it leaves out whatever would have taken the total below 0.
- Work is lent a block's bytes, and not the block, so it can't free it, keep it or pass it on. If it panics, the block is lost with its cache.
- A new block is all zeros.
- A trim keeps the room in the depot's lists, which was up to 16 MB after a surge of 2 million blocks. The heap decides when trimmed memory goes back to the system.
- A block can be freed to another depot of the same block size, and then belongs to that one, though it stays in its maker's total.
- Giving back another depot's block lowers this depot's total, since a block doesn't say who made it. So a depot that's given such blocks, and then trims them, can have more of its own live than its total or its limit.
