// Any program that uses the package, as its threads' calls in any order. Each method makes one real
// call, so the claims on the type hold whatever has been called so far. Those come first, then
// the calls in the order of a cache's life, and then the calls that need no cache. The terms that
// the claims use are in terms.stet.
part of proved

// A thread's cache, if it has one open.
type Slot = Cache<block_size>?

// How things stood with a thread just after its latest opening, visit, checkpoint or close.
spec data Seen { visits: Int, held: Int, excess: Int, refusals: Int }

pub type Program {
  watched: WatchedDepot,
  slots: List<Slot>,
  seen: ProofOnly<List<Seen>>,
  // How many of each thread's tries got no block, less those that were lost with stopped work.
  refusals: List<Int>,
  // Allocations less frees.
  live: Int = 0,
  // The same for each thread, since it last opened. If its work has neither passed on a block nor
  // been handed one, that's how many it has.
  in_hand: List<Int>,
  trimmed: Int = 0,
  // The caches whose work was stopped, and whose threads have opened again.
  lost: List<Slot> = [],
  // What the program last asked for.
  limit: Limit? = none,
}
  claim @slots.size == @watched.tallies.size
  claim @seen.size == @slots.size and @refusals.size == @slots.size
  claim @in_hand.size == @slots.size

  // The depot's books describe the real caches.
  claim every thread, slot in @slots {
    share = @watched.depot.allowance.shares[thread]
    @watched.depot.accounts[thread].is_open() == (slot is not none)
      and share.capacity == capacity_of(slot, @watched.depot.allowance.settings)
      and @watched.depot.accounts[thread].idle_blocks == @seen[thread].held
      and @watched.depot.accounts[thread].ticket == slot?.ticket
      and if slot is some(cache) { cache.ticket.thread == thread } else { @seen[thread].held == 0 }
  }

  // Each visit has been seen.
  claim every thread, tally in @watched.tallies { @seen[thread].visits == tally.total }

  // A thread goes by the excess that it last saw, and the depot by the refusals that it last saw.
  claim every thread, slot in @slots {
    @watched.depot.accounts[thread].refusals == @seen[thread].refusals
      and if slot is some(cache) {
        cache.noted_excess() == @seen[thread].excess and cache.refusals() == @refusals[thread]
      } else {
        @refusals[thread] == @seen[thread].refusals
      }
  }

  // The depot's count of what a cache has out agrees with its thread's allocations and frees.
  claim every thread, slot in @slots {
    @watched.depot.accounts[thread].blocks_out
      == if slot is some(cache) { @in_hand[thread] + cache.blocks().size } else { 0 }
  }

  // Every block that was booked as made is live, in a magazine, in the depot, trimmed, shed or
  // lost.
  claim @watched.depot.blocks_made
    == @live
      + @slots.sum(slot => blocks_of(slot).size)
      + @watched.depot.stock.count()
      + @trimmed
      + @watched.shed.blocks
      + @lost.sum(slot => blocks_of(slot).size)

  // The total and the peak follow the blocks that are made, given back and written off.
  claim every method {
    fall = @given_back() - old @given_back() + @written_off() - old @written_off()
    @total() == max(old @total() + (@made() - old @made()) - fall, 0)
      and @peak() == max(old @peak(), @total())
  }
  claim every method except [open] { @written_off() == old @written_off() }

  // Depot claims that it has no idle block while it's over the limit. But it sheds none needlessly.
  claim @watched.depot.meter.limit == @limit
  claim every method {
    shed = @watched.shed.blocks - old @watched.shed.blocks
    shed == 0 or (@limit is some(limit) and 0 < shed <= old @total() - limit)
  }

  // Only `set_allowance` changes a setting.
  claim every method except [set_allowance] { @settings() == old @settings() }

  // Whatever is called, a thread receives more only at a visit that puts it above the threshold.
  claim every method {
    @slots.size == old @slots.size and every thread in 0..@slots.size {
      if @capacity(thread) > (old self).capacity(thread) {
        @watched.tallies[thread].since_checkpoint > @settings().visit_threshold
          and @has_passed_threshold(old self, thread)
      }
    }
  }

// The real magazines stay within the allowance, and hold no more than they were granted.
pub proof fn stays_within_allowance(program: Program) {
  claim program.granted() == program.watched.depot.allowance.granted
  claim program.granted() <= program.settings().allowance
  claim every thread in 0..program.slots.size {
    program.held(thread) <= 2 * program.capacity(thread)
  }
}

pub fn Program.new(settings: Settings) -> Program fails BadSettings {
  claim succeeds == (settings.problem() is none)
  claim if succeeds {
    result.settings() == settings
      and result.limit is none
      and result.made() == 0
      and result.total() == 0
      and result.peak() == 0
      and result.written_off() == 0
  }

  watched = WatchedDepot.new(settings)
  var slots = List<Slot>()
  for _ in 0..settings.threads { slots.push(none) }
  Program {
    watched,
    slots,
    seen: proof_only(slots.map(_ => Seen { visits: 0, held: 0, excess: 0, refusals: 0 })),
    refusals: List.filled(settings.threads, 0),
    in_hand: List.filled(settings.threads, 0),
  }
}

// `with_cache` gives its unit of work, and `Cache.open` gives none.
pub fn Program.open(edit self, thread: Int, unit: tasks.UnitId? = none) fails CannotOpen {
  spec was_open = (old self).has_cache(thread)

  claim never panics

  // A thread that has no cache can always open one. One that has is given another only if the work
  // that held it has ended, and then it always is.
  claim succeeds
    == if was_open {
      old @slots[thread] is some(earlier) and Ticket.is_abandoned(earlier.ticket) returned true
    } else {
      0 <= thread < @slots.size
    }

  // The new cache is empty and as small as can be, and has noted the excess.
  claim if succeeds {
    @has_cache(thread)
      and @slots[thread] is some(opened)
      and opened.ticket.unit == unit
      and @held(thread) == 0
      and @capacity(thread) == @settings().min_capacity
      and @seen[thread].excess == excess_of(@watched.depot.meter)
  }

  // If it takes a cache back, what the stopped work had, live or free, is written off. Otherwise no
  // block is.
  claim if succeeds and was_open {
    gone = old @in_hand[thread] + (old self).held(thread)
    @total() == max(old @total() - max(gone, 0), 0)
  } else {
    @has_same_free_blocks(old self) and identical(@lost, old @lost) and @total() == old @total()
  }

  claim @written_off() == old @written_off() + old @total() - @total()

  // It touches neither the depot's blocks nor any other cache.
  claim identical(@watched.depot.stock, old @watched.depot.stock)
  claim every other, slot in @slots {
    (succeeds and other == thread) or identical(slot, old @slots[other])
  }

  cache = with Buffers = edit @watched {
    if unit is none { Cache.open(Buffers, thread) } else { Cache.open_in(Buffers, thread, unit) }
  }

  if replace(edit @slots[thread], cache) is some(earlier) {
    @lost.push(earlier)
    @refusals[thread] = @watched.depot.accounts[thread].refusals
  }

  @in_hand[thread] = 0
  see(edit @seen, thread, @slots[thread], @watched, @refusals[thread])
}

pub fn Program.allocate(edit self, thread: Size) -> Block<block_size> {
  require @has_cache(thread)
  proved require @counts_cannot_overflow(thread)

  claim never panics

  // The block has left its free place. Those that were booked have been made, and no others.
  claim every block: Block<block_size> {
    @free_copies(block) + Int(identical(block, result))
      == old @free_copies(block) + if block.is_zeroed() { @made() - old @made() } else { 0 }
  }

  claim @made() - old @made()
    == if (old self).would_be_dry(thread) {
      1
    } else {
      (old self).blocks_to_make(thread, @capacity(thread))
    }

  claim @seen[thread].excess
    == if (old self).held(thread) == 0 {
      excess_of(@watched.depot.meter)
    } else {
      old @seen[thread].excess
    }

  claim @has_grown_if_earned(old self, thread)
  claim @has_left_room(old self, thread)

  proof stays_within_allowance(self)
  edit cache = @slots[thread] else panic("the thread has a cache")
  @live += 1
  @in_hand[thread] += 1
  block = with Buffers = edit @watched { cache.allocate(Buffers) }
  prove @watched.tallies[thread].total == @seen[thread].visits + Int((old self).held(thread) == 0)
  prove cache.refusals() == @refusals[thread]
  prove cache.noted_excess()
    == if (old self).held(thread) == 0 {
      excess_of(@watched.depot.meter)
    } else {
      @seen[thread].excess
    }

  see_if_visited(edit @seen, thread, @slots[thread], @watched, @refusals[thread])
  block
}

pub fn Program.try_allocate(edit self, thread: Size) -> Block<block_size>? {
  require @has_cache(thread)
  proved require @counts_cannot_overflow(thread)

  claim never panics
  claim (result is none)
    == ((old self).would_be_dry(thread) or 0 < (old self).held(thread) <= old @seen[thread].excess)

  // If it gets a block, it leaves the thread at least its noted excess.
  claim if result is not none { @held(thread) >= @seen[thread].excess }

  // It never raises the total above the limit.
  claim if @limit is some(limit) { @total() <= max(old @total(), limit) }

  // In all else, it's like an allocation.
  claim every block: Block<block_size> {
    @free_copies(block) + Int(result is some(given) and identical(block, given))
      == old @free_copies(block) + if block.is_zeroed() { @made() - old @made() } else { 0 }
  }

  claim @made() - old @made()
    == if result is none { 0 } else { (old self).blocks_to_make(thread, @capacity(thread)) }
  claim @has_grown_if_earned(old self, thread)
  claim @has_left_room(old self, thread)

  proof stays_within_allowance(self)
  edit cache = @slots[thread] else panic("the thread has a cache")
  block = with Buffers = edit @watched { cache.try_allocate(Buffers) }
  if block is not none {
    @live += 1
    @in_hand[thread] += 1
  } else {
    @refusals[thread] += 1
  }

  see_if_visited(edit @seen, thread, @slots[thread], @watched, @refusals[thread])

  // The allowance judges room by what's on its books, and `has_left_room` by the real magazines.
  proof stays_within_allowance(self)
  block
}

pub fn Program.free(edit self, thread: Size, take freed: Block<block_size>) {
  require @has_cache(thread)
  proved require @counts_cannot_overflow(thread)

  claim never panics

  // The block is now in one free place. Others leave only while the total is over the limit.
  claim every block: Block<block_size> {
    all = old @free_copies(block) + Int(identical(block, freed))
    if old @is_over() { @free_copies(block) <= all } else { @free_copies(block) == all }
  }

  // Only a visit moves the total, or what the thread has noted of it.
  claim if (old self).held(thread) == 2 * (old self).capacity(thread) {
    @seen[thread].excess == excess_of(@watched.depot.meter)
  } else {
    @seen[thread].excess == old @seen[thread].excess and @total() == old @total()
  }

  claim @has_grown_if_earned(old self, thread)
  claim @has_left_room(old self, thread)

  proof stays_within_allowance(self)
  edit cache = @slots[thread] else panic("the thread has a cache")
  @live -= 1
  @in_hand[thread] -= 1
  with Buffers = edit @watched { cache.free(Buffers, freed) }
  see_if_visited(edit @seen, thread, @slots[thread], @watched, @refusals[thread])
}

pub fn Program.idle_bytes(self, thread: Size) -> Int {
  require @has_cache(thread)

  claim result == block_size * @held(thread)

  @slots[thread]?.idle_bytes() else panic("the thread has a cache")
}

pub fn Program.checkpoint(edit self, thread: Size) {
  require @has_cache(thread)

  spec capacity = (old self).capacity(thread)
  spec is_quiet =
    4 * old @watched.tallies[thread].since_checkpoint <= old @settings().visit_threshold
  spec gives_way = any other in 0..(old @slots).size {
    (old self).is_stuck(other) and 4 * (old self).capacity(other) <= capacity
  }

  spec hands_in = old @is_over() or old @watched.tallies[thread].was_any_dry

  claim never panics
  claim if old @is_over() {
    @has_no_new_free_block(old self)
  } else {
    @has_same_free_blocks(old self)
  }

  claim @watched.tallies[thread] == (old @watched.tallies[thread]).after_checkpoint(@settings())
  claim @capacity(thread)
    == if gives_way or ((is_quiet or not @fits(capacity)) and capacity > @settings().min_capacity) {
      capacity / 2
    } else {
      capacity
    }

  // A thread that hands in keeps its newest blocks, up to `min_capacity` of them.
  claim if hands_in {
    identical(
      blocks_of(@slots[thread]),
      blocks_of(old @slots[thread]).last_items(@settings().min_capacity),
    )
  }

  // Otherwise one that isn't halved keeps every block, in order.
  claim if not hands_in and @capacity(thread) == capacity {
    identical(blocks_of(@slots[thread]), blocks_of(old @slots[thread]))
  }

  // One that's halved, for any reason, keeps a magazine of its newest.
  claim if not hands_in and @capacity(thread) < capacity {
    identical(
      blocks_of(@slots[thread]),
      blocks_of(old @slots[thread]).last_items(@capacity(thread)),
    )
  }

  // No thread holds on to more than twice the capacity of one that's stuck waiting.
  claim every other in 0..@slots.size {
    if @capacity(thread) == capacity and (old self).is_stuck(other) {
      capacity <= 2 * @capacity(other)
    }
  }

  // A thread that's alternating needs no visit after it, whichever call comes next.
  claim if (old self).held(thread) > 0 { @held(thread) > 0 }
  claim if (old self).held(thread) < 2 * capacity { @held(thread) < 2 * @capacity(thread) }

  proof stays_within_allowance(self)
  edit cache = @slots[thread] else panic("the thread has a cache")
  with Buffers = edit @watched { cache.checkpoint(Buffers) }
  see(edit @seen, thread, @slots[thread], @watched, @refusals[thread])
}

pub fn Program.close(edit self, thread: Size) {
  require @has_cache(thread)

  claim never panics
  claim if old @is_over() {
    @has_no_new_free_block(old self)
  } else {
    @has_same_free_blocks(old self)
  }

  claim not @has_cache(thread)
  claim @watched.tallies[thread] == Tally { total: old @watched.tallies[thread].total }

  cache = @slots[thread].take() else panic("the thread has a cache")
  with Buffers = edit @watched { cache.close(Buffers) }
  see(edit @seen, thread, @slots[thread], @watched, @refusals[thread])
}

pub fn Program.trim(edit self, keep: Size) {
  proved require @watched.depot.stock.count() + max(@trimmed, 0) <= Int.max_value()

  // These two only add up blocks, and so can only overflow.
  claim never panics except [Stock.size, prelude.Slice.sum]
  claim @watched.depot.stock.count() == min(keep, old @watched.depot.stock.count())
  claim @made() == old @made()
  claim every block: Block<block_size> { @free_copies(block) <= old @free_copies(block) }

  count = with Buffers = edit @watched { magazines.trim(Buffers, keep) }
  @trimmed += count
}

pub fn Program.set_limit(edit self, limit: Limit?) {
  claim never panics
  claim @limit == limit and @made() == old @made() and @has_no_new_free_block(old self)

  // It isn't a visit.
  claim @watched.tallies == old @watched.tallies

  with Buffers = edit @watched { magazines.set_limit(Buffers, limit) }
  @limit = limit
}

pub fn Program.set_allowance(edit self, blocks: Int) fails CannotSetAllowance {
  spec wanted = Settings { ..old @settings(), allowance: blocks }

  claim never panics
  claim if wanted.problem() is not none {
    fails :too_small
  } else if blocks < old @granted() {
    fails :below_granted(granted) and granted == old @granted()
  } else {
    succeeds
  }

  claim if succeeds { @settings() == wanted }
  claim if blocks == old @settings().allowance { succeeds }
  claim if fails or blocks == old @settings().allowance { identical(self, old self) }

  // It touches no cache, share, wait or count. `Depot.change_allowance` claims the rest.
  claim identical(self, Program { ..old self, watched: @watched })
  claim @watched.tallies == old @watched.tallies
  claim @watched.depot.allowance.shares == old @watched.depot.allowance.shares

  with Buffers = edit @watched { magazines.set_allowance(Buffers, blocks) }
}

// The statistics tell the truth.
pub fn Program.stats(edit self) -> Stats {
  claim result.threads.size == @slots.size
  claim every thread, stats in result.threads {
    stats.is_open == @has_cache(thread)
      and stats.capacity == @capacity(thread)
      and stats.depot_visits == @watched.tallies[thread].total
      and stats.refusals == @seen[thread].refusals
      and stats.idle_bytes == block_size * @seen[thread].held
  }

  claim result.allowance == @settings().allowance and result.granted == @granted()
  claim result.depot_idle_bytes == block_size * @watched.depot.stock.count()
  claim result.blocks_made == @made()
  claim result.limit == @limit and result.total == @total() and result.peak == @peak()
  claim result.written_off == @written_off()

  with Buffers = edit @watched { Buffers.stats() }
}

// Records how things now stand with a thread that has just been to the depot. It's given fields
// and not the Program, whose claims don't hold again until this is done.
fn see(
  edit seen: ProofOnly<List<Seen>>,
  thread: Size,
  slot: Slot,
  watched: WatchedDepot,
  refusals: Int,
) {
  proved require thread < seen.size, thread < watched.tallies.size

  seen = proof_only(seen.with_item_at(thread, seen_now(thread, slot, watched, refusals)))
}

// The same, after an allocation, a try or a free, which may not have reached the depot.
fn see_if_visited(
  edit seen: ProofOnly<List<Seen>>,
  thread: Size,
  slot: Slot,
  watched: WatchedDepot,
  refusals: Int,
) {
  proved require thread < seen.size, thread < watched.tallies.size

  spec has_visited = watched.tallies[thread].total > seen[thread].visits
  spec now = if has_visited { seen_now(thread, slot, watched, refusals) } else { seen[thread] }
  seen = proof_only(seen.with_item_at(thread, now))
}

spec fn seen_now(thread: Int, slot: Slot, watched: WatchedDepot, refusals: Int) -> Seen {
  Seen {
    visits: watched.tallies[thread].total,
    held: blocks_of(slot).size,
    excess: excess_of(watched.depot.meter),
    refusals,
  }
}
