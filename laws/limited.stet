// A program whose limit is set before any allocation and never changed. It loses no block, and
// frees none of another depot's.
part of proved

pub type Limited { program: Program, limit: Limit }
  claim @program.limit == @limit
  claim @program.live >= 0
  claim @program.total()
    == @program.live
      + @program.slots.sum(slot => blocks_of(slot).size)
      + @program.watched.depot.stock.count()

  claim every slot in @program.slots {
    capacity = capacity_of(slot, @program.settings())
    capacity == @program.settings().min_capacity or @program.fits(capacity)
  }

  // If no other thread moves the total, what this one noted is never old news.
  claim if @program.slots.size == 1 and @program.has_cache(0) {
    @program.seen[0].excess == max(@program.total() - @limit, 0)
  }

// The limit bounds the magazines' own memory too, however large the allowance and `max_capacity`
// are. They have places for at most half of it, unless the smallest shares come to more.
pub proof fn magazines_stay_small(limited: Limited) {
  spec program = limited.program
  spec smallest_shares = 2 * program.settings().min_capacity * program.slots.size

  claim program.granted() <= max(limited.limit / 2, smallest_shares)

  spec settings = program.settings()
  spec largest = max(settings.min_capacity, limited.limit / (4 * program.slots.size))
  sum_bounds(program.slots, slot => 2 * capacity_of(slot, settings), 0, 2 * largest)
}

// Idle blocks can't starve the threads. Under a limit that README.md advises, a visit is dry only
// when at least half of it is in use.
pub proof fn is_dry_only_when_half_is_live(limited: Limited, thread: Int) {
  spec program = limited.program

  require limited.limit >= 4 * program.settings().min_capacity * program.slots.size

  claim if program.would_be_dry(thread) { 2 * program.live >= limited.limit }

  magazines_stay_small(limited)
  sum_le(
    program.slots,
    slot => blocks_of(slot).size,
    slot => 2 * capacity_of(slot, program.settings()),
  )
}

pub fn Limited.new(settings: Settings, limit: Limit) -> Limited fails BadSettings {
  claim if succeeds { result.limit == limit and result.program.live == 0 }

  var program = Program.new(settings)
  program.set_limit(limit)
  Limited { program, limit }
}

pub fn Limited.try_allocate(edit self, thread: Size) -> Block<block_size>? {
  require @program.has_cache(thread)
  proved require @program.counts_cannot_overflow(thread)

  // With one thread, a try succeeds exactly when fewer blocks than the limit are live.
  claim if @program.slots.size == 1 { (result is not none) == (old @program.live < @limit) }

  @program.try_allocate(thread)
}

pub fn Limited.allocate(edit self, thread: Size) -> Block<block_size> {
  require @program.has_cache(thread)
  proved require @program.counts_cannot_overflow(thread)

  @program.allocate(thread)
}

pub fn Limited.free(edit self, thread: Size, take block: Block<block_size>) {
  require @program.has_cache(thread), @program.live > 0
  proved require @program.counts_cannot_overflow(thread)

  @program.free(thread, block)
}

pub fn Limited.checkpoint(edit self, thread: Size) {
  require @program.has_cache(thread)

  @program.checkpoint(thread)
}

pub fn Limited.open(edit self, thread: Int, unit: tasks.UnitId? = none) fails CannotOpen {
  require not @program.has_cache(thread)

  @program.open(thread, unit)
}

pub fn Limited.close(edit self, thread: Size) {
  require @program.has_cache(thread)

  @program.close(thread)
}

pub fn Limited.set_allowance(edit self, blocks: Int) fails CannotSetAllowance {
  @program.set_allowance(blocks)
}

pub fn Limited.trim(edit self, keep: Size) {
  proved require @program.watched.depot.stock.count() + max(@program.trimmed, 0) <= Int.max_value()

  @program.trim(keep)
}
