// A program with one thread, whose limit is set before any allocation and never changed. It loses
// no block, and frees none of another depot's.
part of proved

pub type Solo { program: Program, limit: Limit }
  claim @program.slots.size == 1 and @program.limit == @limit
  claim @program.live >= 0
  claim @program.total() == @program.live + @program.held(0) + @program.watched.depot.stock.count()

  // No other thread moves the total, so what this one noted is never old news.
  claim if @program.has_cache(0) { @program.seen[0].excess == max(@program.total() - @limit, 0) }

pub fn Solo.new(settings: Settings, limit: Limit) -> Solo fails BadSettings {
  require settings.threads == 1

  claim if succeeds { result.limit == limit and result.program.live == 0 }

  var program = Program.new(settings)
  program.set_limit(limit)
  Solo { program, limit }
}

// Whatever has been called so far, a try succeeds exactly when fewer blocks than the limit are
// live.
pub fn Solo.try_allocate(edit self) -> Block<block_size>? {
  require @program.has_cache(0)
  proved require @program.counts_have_room(0)

  claim (result is not none) == (old @program.live < @limit)

  @program.try_allocate(0)
}

pub fn Solo.allocate(edit self) -> Block<block_size> {
  require @program.has_cache(0)
  proved require @program.counts_have_room(0)

  @program.allocate(0)
}

pub fn Solo.free(edit self, take block: Block<block_size>) {
  require @program.has_cache(0), @program.live > 0
  proved require @program.counts_have_room(0)

  @program.free(0, block)
}

pub fn Solo.checkpoint(edit self) {
  require @program.has_cache(0)

  @program.checkpoint(0)
}

pub fn Solo.open(edit self, unit: tasks.UnitId? = none) fails CannotOpen {
  require not @program.has_cache(0)

  @program.open(0, unit)
}

pub fn Solo.close(edit self) {
  require @program.has_cache(0)

  @program.close(0)
}

pub fn Solo.set_allowance(edit self, blocks: Int) fails CannotSetAllowance {
  @program.set_allowance(blocks)
}

pub fn Solo.trim(edit self, keep: Size) {
  proved require @program.watched.depot.stock.count() + max(@program.trimmed, 0) <= Int.max_value()

  @program.trim(keep)
}
