// Decides how large each thread's magazines may be. It only counts, and never touches a block.
import ./meter { Limit }
import ./pair { Capacity }
import ./settings { BadSettings, Settings }
import ./waiting { Waiting, recorded_need_at, recorded_need_below }

// A thread's share of the allowance, which is two magazines of this capacity.
internal data Share {
  capacity: Capacity,
  visits_since_checkpoint: Int = 0,
  // The same, but it also starts again when the magazines grow. Each doubling is earned afresh.
  visits_toward_growth: Int = 0,
  // It earned a doubling that it had no room for, and has been above the threshold ever since.
  is_waiting: Bool = false,
}

// A thread has the smallest share even while it has no cache open, so that others can't use up the
// allowance before it starts.
internal type Allowance {
  internal readonly settings: Settings,
  internal readonly shares: List<Share>,
  // How many blocks all threads' magazines can hold together.
  internal readonly granted: Int,
  waiting: Waiting,
}
  claim @granted == @shares.sum(share => 2 * share.capacity)
  claim @granted <= @settings.allowance
  claim @settings.problem() is none and @shares.size == @settings.threads
  claim every share in @shares {
    @settings.min_capacity <= share.capacity <= @settings.max_capacity
      and 0 <= share.visits_toward_growth <= share.visits_since_checkpoint
  }

  // So halving leads all the way back to the smallest share.
  claim every share in @shares { is_doubled_from(share.capacity, @settings.min_capacity) }

  // The totals are those of the threads that really are waiting.
  claim every capacity: Int {
    recorded_need_at(@waiting.needs, capacity) == need_at(@shares, capacity)
  }
  claim every capacity: Int {
    recorded_need_below(@waiting.needs, capacity) == need_below(@shares, capacity)
  }

  claim every method except [set] { @settings == old @settings }

  // Whatever is called, only a thread above the visit threshold receives more.
  claim every method {
    @shares.size == old @shares.size and every thread, share in @shares {
      if share.capacity > old @shares[thread].capacity {
        share.visits_since_checkpoint > @settings.visit_threshold
      }
    }
  }

// `below_granted` has how many blocks were granted, which is the lowest that would have worked.
pub type CannotSetAllowance = too_small | below_granted(Int)

pub CannotSetAllowance is Shown {
  fn text(self) -> Text {
    match self {
      :too_small => "{BadSettings.allowance_too_small}"
      :below_granted(granted) => "allowance must be at least the {granted} blocks that are granted"
    }
  }
}

internal fn Allowance.new(settings: Settings) -> Allowance fails BadSettings {
  claim succeeds
    == (settings.threads >= 1
      and 1 <= settings.min_capacity <= settings.max_capacity
      and settings.visit_threshold >= 0
      and settings.allowance >= 2 * settings.min_capacity * settings.threads)
  claim if succeeds {
    result.settings == settings
      and result.shares.size == settings.threads
      and every share in result.shares { share == Share { capacity: settings.min_capacity } }
  }

  if settings.problem() is some(problem) { fail problem }
  Allowance {
    settings,
    shares: List.filled(settings.threads, Share { capacity: settings.min_capacity }),
    granted: 2 * settings.min_capacity * settings.threads,
    waiting: Waiting.new(),
  }
}

// It can't go below what's granted, since only a thread's own calls can shrink its magazines.
internal fn Allowance.set(edit self, blocks: Int) fails CannotSetAllowance {
  claim if blocks < 2 * @settings.min_capacity * @settings.threads {
    fails :too_small
  } else if blocks < @granted {
    fails :below_granted(granted) and granted == @granted
  } else {
    succeeds
  }

  claim @settings
    == if succeeds { Settings { ..old @settings, allowance: blocks } } else { old @settings }
  claim @shares == old @shares and @granted == old @granted and identical(@waiting, old @waiting)

  settings = Settings { ..@settings, allowance: blocks }
  if settings.problem() is some(:allowance_too_small) { fail :too_small }
  if blocks < @granted { fail :below_granted(@granted) }
  @settings = settings
}

// Counts a visit to the depot, and returns the thread's capacity from now on.
internal fn Allowance.visit(edit self, thread: Size, limit: Limit?) -> Capacity {
  require thread < @shares.size

  spec earlier = old @shares[thread]
  spec has_earned_doubling = earlier.visits_toward_growth + 1 > old @settings.visit_threshold
    and 2 * earlier.capacity <= old @settings.max_capacity
    and fits_under(limit, 2 * earlier.capacity, old @settings.threads)
  spec had_room = (old self).can_double(earlier.capacity)

  claim result
    == if has_earned_doubling and had_room { 2 * earlier.capacity } else { earlier.capacity }
  claim @shares[thread].is_waiting
    == if has_earned_doubling { not had_room } else { earlier.is_waiting }
  claim @shares[thread].capacity == result
  claim @shares[thread].visits_since_checkpoint == earlier.visits_since_checkpoint + 1

  // It never takes the room that a smaller waiting thread needs.
  claim every other in @shares {
    if other.is_waiting and other.capacity < earlier.capacity < result {
      @can_double(other.capacity)
    }
  }

  // The count starts again when the magazines grow. A thread that has to wait keeps it.
  claim @shares[thread].visits_toward_growth
    == if result > earlier.capacity { 0 } else { earlier.visits_toward_growth + 1 }
  claim only_changed(old @shares, @shares, thread)

  @shares[thread].visits_since_checkpoint += 1
  @shares[thread].visits_toward_growth += 1
  share = @shares[thread]
  if not @has_earned_doubling(share, limit) { return share.capacity }

  if @has_room(share.capacity) {
    @replace_share(thread, Share {
      ..share,
      capacity: 2 * share.capacity,
      visits_toward_growth: 0,
      is_waiting: false,
    })
  } else if not share.is_waiting {
    @replace_share(thread, Share { ..share, is_waiting: true })
  }

  @shares[thread].capacity
}

// Starts a new period for the thread, and returns its capacity from now on.
internal fn Allowance.checkpoint(edit self, thread: Size, limit: Limit?) -> Capacity {
  require thread < @shares.size

  spec earlier = old @shares[thread]
  spec gives_back = earlier.capacity > old @settings.min_capacity
    and (4 * earlier.visits_since_checkpoint <= old @settings.visit_threshold
      or not fits_under(limit, earlier.capacity, old @settings.threads))
  spec gives_way = any other in old @shares {
    other.is_waiting
      and 4 * other.capacity <= earlier.capacity
      and not (old self).can_double(other.capacity)
  }

  claim result == if gives_back or gives_way { earlier.capacity / 2 } else { earlier.capacity }
  claim @shares[thread] == Share {
    capacity: result,
    is_waiting: earlier.is_waiting and earlier.visits_since_checkpoint > @settings.visit_threshold,
  }

  claim only_changed(old @shares, @shares, thread)

  // It never holds on to more than twice the capacity of a waiting thread that has no room.
  claim every other in old @shares {
    if result == earlier.capacity
        and other.is_waiting
        and not (old self).can_double(other.capacity) {
      result <= 2 * other.capacity
    }
  } by {
    nothing_between(earlier.capacity, other.capacity, @settings.min_capacity)
  }

  share = @shares[thread]
  capacity = if @must_halve(share, limit) { share.capacity / 2 } else { share.capacity }
  is_waiting = share.is_waiting and share.visits_since_checkpoint > @settings.visit_threshold
  @replace_share(thread, Share { capacity, is_waiting })
  capacity
}

// Takes back all but the smallest share.
internal fn Allowance.close(edit self, thread: Size) {
  require thread < @shares.size

  claim @shares[thread] == Share { capacity: @settings.min_capacity }
  claim only_changed(old @shares, @shares, thread)

  @replace_share(thread, Share { capacity: @settings.min_capacity })
}

// Every change to a capacity or a wait comes through here, which keeps the two totals in step.
inline fn Allowance.replace_share(edit self, thread: Size, share: Share) {
  proved require thread < @shares.size and @can_replace(@shares[thread], share)

  earlier = @shares[thread]
  if earlier.is_waiting { @waiting.remove(earlier.capacity) }
  if share.is_waiting { @waiting.add(share.capacity) }
  @granted += 2 * (share.capacity - earlier.capacity)
  @shares[thread] = share
}

// The thread has passed the threshold, and the doubled capacity is allowed. It may still lack room.
fn Allowance.has_earned_doubling(self, share: Share, limit: Limit?) -> Bool {
  share.visits_toward_growth > @settings.visit_threshold
    and share.capacity <= @settings.max_capacity / 2
    and @fits(2 * share.capacity, limit)
}

// Whether a thread is halved at its checkpoint.
fn Allowance.must_halve(self, share: Share, limit: Limit?) -> Bool {
  // This needs no check of `min_capacity`. A thread gives way only to one that has at most a
  // quarter of its capacity, and even that one has `min_capacity`.
  if @is_in_the_way(share.capacity) { return true }

  share.capacity / 2 >= @settings.min_capacity
    and (@is_quiet(share) or not @fits(share.capacity, limit))
}

// Halving doubles the visits of a thread that only allocates or only frees. From a quarter of the
// threshold, that still leaves it well below. But one whose bursts only just fit its magazines goes
// from no visits to many, and so shrinks and grows by turns.
fn Allowance.is_quiet(self, share: Share) -> Bool {
  share.visits_since_checkpoint <= @settings.visit_threshold / 4
}

// Whether every thread could have this capacity, and their magazines still hold at most half of the
// limit. Larger ones could keep so many blocks idle that tries are refused for want of them.
fn Allowance.fits(self, capacity: Capacity, limit: Limit?) -> Bool {
  claim result == fits_under(limit, capacity, @settings.threads)

  // This divides, since the product could overflow.
  if limit is some(blocks) { capacity <= blocks / 4 / @settings.threads } else { true }
}

// Whether a thread of this capacity can double, and leave enough for each smaller waiting thread.
fn Allowance.has_room(self, capacity: Capacity) -> Bool {
  claim result == @can_double(capacity)
  claim never panics

  prove need_below(@shares, capacity) <= @granted
  capacity <= (@settings.allowance - @granted - @waiting.need_below(capacity)) / 2
}

// Whether a thread of this capacity has to give way. It doesn't for one that has half as much,
// since the two would only change places, over and over.
fn Allowance.is_in_the_way(self, capacity: Capacity) -> Bool {
  claim result == any other in @shares {
    other.is_waiting and 4 * other.capacity <= capacity and not @can_double(other.capacity)
  }

  prove every other in @shares {
    if other.is_waiting { @waiting.has(other.capacity) }
  } by {
    prove need_at(@shares, other.capacity) > 0
  }

  @waiting.needs.any(
    need => need.blocks > 0 and need.capacity <= capacity / 4 and not @has_room(need.capacity)
  )
}

internal spec fn fits_under(limit: Limit?, capacity: Int, threads: Int) -> Bool {
  if limit is some(blocks) { 4 * capacity * threads <= blocks } else { true }
}

spec fn Allowance.can_double(self, capacity: Int) -> Bool {
  @granted + 2 * capacity + need_below(@shares, capacity) <= @settings.allowance
}

// The claims on Allowance would still hold with `share` in place of `earlier`.
spec fn Allowance.can_replace(self, earlier: Share, share: Share) -> Bool {
  @granted + 2 * (share.capacity - earlier.capacity) <= @settings.allowance
    and @settings.min_capacity <= share.capacity <= @settings.max_capacity
    and is_doubled_from(share.capacity, @settings.min_capacity)
    and 0 <= share.visits_toward_growth <= share.visits_since_checkpoint
    and (share.capacity <= earlier.capacity
      or share.visits_since_checkpoint > @settings.visit_threshold)
}

// What the waiting threads that are smaller than this need, for each to double once.
internal spec fn need_below(shares: [Share], capacity: Int) -> Int {
  shares.sum(share => if share.is_waiting and share.capacity < capacity {
    2 * share.capacity
  } else {
    0
  })
}

spec fn need_at(shares: [Share], capacity: Int) -> Int {
  shares.sum(share => if share.is_waiting and share.capacity == capacity {
    2 * share.capacity
  } else {
    0
  })
}

spec fn only_changed(before: [Share], after: [Share], thread: Int) -> Bool {
  after.size == before.size
    and every other, share in after { other == thread or share == before[other] }
}

// The capacity is `smallest`, doubled any number of times.
spec fn is_doubled_from(capacity: Int, smallest: Int) -> Bool {
  decreases capacity

  capacity == smallest
    or (capacity > 0
      and capacity >= 2 * smallest
      and capacity % 2 == 0
      and is_doubled_from(capacity / 2, smallest))
}

// No capacity is between twice and four times another.
proof fn nothing_between(one: Int, other: Int, smallest: Int) {
  require smallest >= 1, is_doubled_from(one, smallest), is_doubled_from(other, smallest)
  decreases one

  claim one <= 2 * other or one >= 4 * other

  if one > smallest and other > smallest { nothing_between(one / 2, other / 2, smallest) }
}
