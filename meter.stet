// Counts the blocks that a depot has out of the heap, against its limit. It never touches a block.

// A number of blocks.
pub type Limit = Int where it >= 0

internal type Meter {
  internal limit: Limit? = none,
  internal readonly total: Int = 0,
  internal readonly peak: Int = 0,
  // How far `write_off` has lowered the total, in all.
  internal readonly written_off: Int = 0,
}
  claim 0 <= @total <= @peak and @written_off >= 0

internal fn Meter.new() -> Meter { Meter {} }

// How far the total is over the limit, or 0 if it isn't.
internal fn Meter.excess(self) -> Int {
  if @limit is some(limit) and @total > limit { @total - limit } else { 0 }
}

internal fn Meter.has_reached_limit(self) -> Bool { @limit is some(limit) and @total >= limit }

// How many of the blocks that are wanted can be made without going over the limit.
internal fn Meter.allowed(self, wanted: Int) -> Int {
  require @excess() == 0

  if @limit is some(limit) { min(wanted, limit - @total) } else { wanted }
}

// Counts blocks that are made.
internal fn Meter.add(edit self, count: Int) {
  require count >= 0

  @total += count
  @peak = max(@peak, @total)
}

// Counts blocks that go back to the heap. They can outnumber the total, if another depot made some.
internal fn Meter.remove(edit self, count: Int) {
  require count >= 0

  @total = max(@total - count, 0)
}

// Counts the blocks that stopped work is taken to have lost. That's too many if it passed some on,
// and can be negative if it was handed some, so this never raises the total or takes it below 0.
internal fn Meter.write_off(edit self, count: Int) {
  fall = count.clamp(0, @total)
  @total -= fall
  @written_off += fall
}
