# Notes

## Open questions
- **Should a thread that sleeps or was stopped go on waiting?** Today it does, since only its own calls end its wait. So larger threads give way until there's room for its one doubling, and leave that room free. Ending the wait sooner would need a clock, or a count of other threads' checkpoints.

## Rules that must always hold
1. No buffer is handed to two owners, and none goes missing: every block is live or in exactly one free place.
2. My thread takes no lock to allocate while it holds a free block, or to free while it has room.
3. Once warmed up, alternating one allocation and one free never visits the depot, even if the thread gives way.
4. Threads together are never granted more magazine capacity than the allowance, and none holds more than it was granted.
5. Only a thread above the visit threshold gets larger magazines.
6. A quiet thread gives capacity back at its checkpoint, and busy threads can never leave another with none.
7. The statistics tell the truth about each thread's depot visits and idle bytes.
8. No thread takes the room that a smaller waiting thread needs, so one that has given way can't snatch it back.
9. Threads that all stay above the threshold and keep making checkpoints settle, with none holding more than twice another's capacity.

## Other rules
- A visit is an allocation or a free that takes the lock. Opening, closing, checkpoints, statistics and trimming take it too, but aren't visits.
- Magazines double during the visit that passes the threshold, and don't wait for a checkpoint. The count toward the next doubling then starts again.
- A waiting thread keeps its count until its checkpoint, so it grows at its next visit if it has room by then. After its checkpoint it has to pass the threshold again.
- A thread that gives way while it's waiting goes on waiting, at its new capacity.
- Quiet means few visits, even if a thread's magazines absorb steady work. So a thread with steady bursts can shrink and grow by turns.
- A thread that shrinks, for being quiet or to give way, keeps at most one of its new magazines' worth of blocks.
- Each thread calls its own checkpoint. One that sleeps keeps its capacity, and so does a stopped one until it opens again.
- The allowance limits magazine capacity, and not the number of blocks.
- Each thread's smallest share counts as granted even while its cache is closed. A reopened cache starts at that size, and its total of visits carries on.
- A `with_cache` that a panic or a limit stopped counts as open until its thread next opens. Its cache mustn't be swapped out to be used after its request has ended.
- A new block is all zeros.
- A trim keeps the room in the depot's lists, which was up to 16 MB after a surge of 2 million blocks. The heap decides when trimmed memory goes back to the system.
- A block can be freed to another depot of the same block size, and then belongs to that one.
