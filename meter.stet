// Counts the blocks that a depot has out of the heap. It only counts, and never touches a block.

internal type Meter { internal readonly total: Int = 0, internal readonly peak: Int = 0 }
  claim 0 <= @total <= @peak

internal fn Meter.new() -> Meter { Meter {} }

// Counts blocks that are made.
internal fn Meter.add(edit self, count: Int) {
  require count >= 0

  @total += count
  @peak = max(@peak, @total)
}

// Counts blocks that go back to the heap. They can outnumber the total, if another depot made some.
internal fn Meter.remove(edit self, count: Int) {
  require count >= 0

  @total = max(@total - count, 0)
}
