# Notes

## Open questions
- **Is the number of blocks limited?** SPEC.md fixes only the allowance of magazine capacity. So the depot makes new blocks when it has too few, and an allocation is never refused.
- **Who calls a checkpoint?** Each thread calls its own, since nobody else can touch its magazines without a lock on every allocation. A thread that sleeps without one keeps its capacity. So does one whose `with_cache` was stopped by a panic or a limit, until it next opens. Other threads' checkpoints could take that back sooner, by looking at every thread with the lock held.
- **Should a busy thread ever give way to another?** SPEC.md takes capacity only from quiet threads. So if busy threads hold the whole allowance, a latecomer keeps its smallest magazines until one of them goes quiet.
- **Is a thread quiet if its magazines absorb all its work?** Today it is, since quiet means few visits. So a thread with steady bursts is halved at every second checkpoint, and takes about 10 visits to earn it back. Telling the two apart would mean tracking use between visits.
- **May the statistics lag?** A thread's idle bytes are as of its latest visit or checkpoint, so they can be off by both its magazines. Exact ones would need a shared write on every call.
- **Should a freed block be wiped?** It isn't, so one message's card data can reach the next owner of its block. Wiping would cost a write of the whole block on each free.
- **Should the depot hear of a dropped block?** It doesn't, and the block goes back to the heap. `must finish` would refuse the drop, but then std's queue couldn't carry blocks between threads.

## Rules that must always hold
1. No buffer is handed to two owners, and none goes missing: every block is live or in exactly one free place.
2. My thread takes no lock to allocate while it holds a free block, or to free while it has room.
3. Once warmed up, alternating one allocation and one free never visits the depot.
4. Threads together are never granted more magazine capacity than the allowance, and none holds more than it was granted.
5. Only a thread above the visit threshold gets larger magazines.
6. A quiet thread gives capacity back at its checkpoint, and busy threads can never leave another with none.
7. The statistics tell the truth about each thread's depot visits and idle bytes.

## Other rules
- A visit is an allocation or a free that takes the lock. Opening, closing, checkpoints, statistics and trimming take it too, but aren't visits.
- Magazines double during the visit that passes the threshold, and don't wait for a checkpoint. The count toward the next doubling then starts again.
- A thread that's refused for lack of allowance keeps its count until its checkpoint, so it grows at its next visit if there's room by then.
- A thread that shrinks keeps at most one of its new magazines' worth of blocks.
- Each thread's smallest share counts as granted even while its cache is closed. A reopened cache starts at that size, and its total of visits carries on.
- A `with_cache` that a panic or a limit stopped counts as open until its thread next opens. Its cache mustn't be swapped out to be used after its request has ended.
- A new block is all zeros.
- A trim keeps the room in the depot's lists, which was up to 16 MB after a surge of 2 million blocks. The heap decides when trimmed memory goes back to the system.
- A block can be freed to another depot of the same block size, and then belongs to that one.
