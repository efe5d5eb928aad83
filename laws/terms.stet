// The terms that the claims on Program and Limited use, by subject.
part of proved

// ---- The depot's figures ----

spec fn Program.settings(self) -> Settings { @watched.depot.allowance.settings }

spec fn Program.made(self) -> Int { @watched.depot.blocks_made }

spec fn Program.total(self) -> Int { @watched.depot.meter.total }

spec fn Program.peak(self) -> Int { @watched.depot.meter.peak }

spec fn Program.written_off(self) -> Int { @watched.depot.meter.written_off }

spec fn Program.given_back(self) -> Int { @trimmed + @watched.shed.blocks }

spec fn Program.is_over(self) -> Bool { @limit is some(limit) and @total() > limit }

spec fn excess_of(meter: Meter) -> Int {
  if meter.limit is some(limit) { max(meter.total - limit, 0) } else { 0 }
}

// ---- One thread's cache ----

fn Program.has_cache(self, thread: Int) -> Bool {
  0 <= thread < @slots.size and @slots[thread] is not none
}

spec fn Program.held(self, thread: Int) -> Int {
  if @slots.get(thread) is some(slot) { blocks_of(slot).size } else { 0 }
}

spec fn blocks_of(slot: Slot) -> [Block<block_size>] {
  if slot is some(cache) { cache.blocks() } else { [] }
}

spec fn Program.capacity(self, thread: Int) -> Int {
  if @slots.get(thread) is some(slot) { capacity_of(slot, @settings()) } else { 0 }
}

// A thread with no cache keeps the smallest share.
spec fn capacity_of(slot: Slot, settings: Settings) -> Int {
  if slot is some(cache) { cache.capacity() } else { settings.min_capacity }
}

// No count is about to overflow.
spec fn Program.counts_cannot_overflow(self, thread: Int) -> Bool {
  most = Int.max_value()
  @watched.tallies.get(thread) is some(tally)
    and max(tally.total, tally.since_checkpoint) < most
    and @watched.depot.dry_visits < most
    and @refusals[thread] < most
    and -most < @live < most
    and -most < @in_hand[thread] <= most - 2 * @capacity(thread)
    and @made() + 2 * @capacity(thread) <= most
}

// ---- Where the free blocks are ----

// How many free blocks have these bytes, in the depot and in all the magazines.
spec fn Program.free_copies(self, block: Block<block_size>) -> Int {
  @watched.depot.stock.copies(block) + @slots.sum(slot => blocks_of(slot).count_of(block))
}

spec fn Program.has_same_free_blocks(self, earlier: Program) -> Bool {
  every block: Block<block_size> { @free_copies(block) == earlier.free_copies(block) }
}

spec fn Program.has_no_new_free_block(self, earlier: Program) -> Bool {
  every block: Block<block_size> { @free_copies(block) <= earlier.free_copies(block) }
}

// ---- What an allocation finds at the depot ----

// The thread's next allocation would be a dry visit.
spec fn Program.would_be_dry(self, thread: Int) -> Bool {
  @held(thread) == 0
    and @watched.depot.stock.count() == 0
    and @limit is some(limit)
    and @total() >= limit
}

// What the thread's next allocation makes if it isn't dry: enough to fill a magazine of this
// capacity after the depot's blocks, as far as the limit allows.
spec fn Program.blocks_to_make(self, thread: Int, capacity: Int) -> Int {
  if @held(thread) > 0 { return 0 }
  lacking = max(capacity - @watched.depot.stock.count(), 0)
  if @limit is some(limit) { min(lacking, limit - @total()) } else { lacking }
}

// ---- Growing, and waiting for room ----

// What the real magazines can hold together, with the share that's kept for each closed cache.
spec fn Program.granted(self) -> Int { @slots.sum(slot => 2 * capacity_of(slot, @settings())) }

spec fn Program.fits(self, capacity: Int) -> Bool { fits_under(@limit, capacity, @slots.size) }

// The allowance covers this thread's doubling, and one for each smaller waiting thread. The claims
// on Program and WatchedDepot tie the shares to the real capacities and waits.
spec fn Program.has_room(self, thread: Int) -> Bool {
  need = need_below(@watched.depot.allowance.shares, @capacity(thread))
  @granted() + 2 * @capacity(thread) + need <= @settings().allowance
}

spec fn Program.is_waiting(self, thread: Int) -> Bool {
  @watched.tallies.get(thread) is some(tally) and tally.is_waiting
}

spec fn Program.is_stuck(self, thread: Int) -> Bool {
  @is_waiting(thread) and not @has_room(thread)
}

// The thread has just made a visit that wasn't dry, which took its count toward growth above the
// threshold.
spec fn Program.has_passed_threshold(self, earlier: Program, thread: Int) -> Bool {
  @watched.tallies.get(thread) is some(now)
    and earlier.watched.tallies.get(thread) is some(before)
    and now.total == before.total + 1
    and now.since_checkpoint == before.since_checkpoint + 1
    and before.since_growth + 1 > @settings().visit_threshold
}

spec fn Program.has_grown_if_earned(self, earlier: Program, thread: Int) -> Bool {
  doubled = 2 * earlier.capacity(thread)
  may_double = doubled <= @settings().max_capacity and @fits(doubled) and earlier.has_room(thread)
  @capacity(thread)
    == if @has_passed_threshold(earlier, thread) and may_double {
      doubled
    } else {
      earlier.capacity(thread)
    }
}

// If the thread has grown, each waiting thread that was smaller than it still has room.
spec fn Program.has_left_room(self, earlier: Program, thread: Int) -> Bool {
  every other in 0..@slots.size {
    if @capacity(other) < earlier.capacity(thread) < @capacity(thread) { not @is_stuck(other) }
  }
}
