// A thread's two magazines. Blocks come from and go to the loaded one. `previous` is always full or
// empty, so a thread that hovers at the edge of a magazine swaps the two and doesn't need the
// depot.
import ./block { Block, Magazine }
import ./stock { Stock }

// The number of blocks that one magazine can hold.
internal type Capacity = Int where it >= 1

// A block from the depot is seldom in this core's cache, so it's prefetched this many allocations
// before its turn.
const prefetch_distance = 32

// The loaded magazine's last place is `top`, and `loaded` has the others. A free goes to `top`, so
// it and the next allocation needn't touch a list or a count.
internal type Pair<n> {
  internal readonly capacity: Capacity,
  top: Block<n>? = none,
  loaded: Magazine<n> = [],
  previous: Magazine<n> = [],
}
  claim @loaded.size < @capacity
  claim @previous.size == 0 or @previous.size == @capacity

// All the blocks as one plain stack, with the newest last.
internal spec fn Pair.blocks<n>(self) -> [Block<n>] {
  @previous + @loaded + if @top is some(block) { [block] } else { [] }
}

internal spec fn Pair.copies<n>(self, block: Block<n>) -> Int { @blocks().count_of(block) }

internal fn Pair.new<n>(capacity: Capacity) -> Pair<n> { Pair { capacity } }

// The number of blocks in the two magazines.
internal fn Pair.size<n>(self) -> Int {
  claim result == @blocks().size and result <= 2 * @capacity

  Int(@top is not none) + @loaded.size + @previous.size
}

internal fn Pair.is_empty<n>(self) -> Bool {
  claim result == @blocks().is_empty()

  not @can_pop() and @previous.is_empty()
}

internal fn Pair.is_full<n>(self) -> Bool {
  claim result == (@blocks().size == 2 * @capacity)

  not @can_push() and not @previous.is_empty()
}

internal fn Pair.can_pop<n>(self) -> Bool { @top is not none or not @loaded.is_empty() }

internal fn Pair.can_push<n>(self) -> Bool { @top is none or @loaded.size + 1 < @capacity }

// Returns the loaded magazine's newest block.
internal inline fn Pair.pop<n>(edit self) -> Block<n>? {
  claim (result is not none) == old @can_pop()
  claim identical(
    old @blocks(),
    if result is some(block) { @blocks() + [block] } else { @blocks() },
  )

  if @top is not none { return @top.take() }
  if @loaded.size > prefetch_distance { @loaded[@loaded.size - 1 - prefetch_distance].prefetch() }
  @loaded.pop()
}

// Prefetches the blocks of a newly loaded magazine that come too soon for `pop` to do it.
internal fn Pair.prefetch_next<n>(self) {
  for block in reverse @loaded.last_items(prefetch_distance) { block.prefetch() }
}

internal inline fn Pair.push<n>(edit self, take block: Block<n>) {
  require @can_push()

  claim identical(@blocks(), old @blocks() + [block])
  claim every other: Block<n> {
    @copies(other) == old @copies(other) + Int(identical(other, block))
  }

  if replace(edit @top, block) is some(below) { @loaded.push(below) }
}

// Loads the other magazine.
internal fn Pair.swap<n>(edit self) {
  require not @can_pop() or not @can_push()

  claim @can_pop() == (old @previous.size > 0)
  claim every block: Block<n> { @copies(block) == old @copies(block) }

  // A cache swaps only when one of the two is empty.
  claim if old (not @can_pop() or @previous.is_empty()) { identical(@blocks(), old @blocks()) }

  if @top.take() is some(block) { @loaded.push(block) }
  swap(edit @loaded, edit @previous)
  @top = @loaded.pop()
}

fn Pair.take_loaded<n>(edit self) -> Magazine<n> {
  var magazine = @loaded.take()
  if @top.take() is some(block) { magazine.push(block) }
  magazine
}

// Trades an empty magazine for a full one of the new capacity, or for as many blocks as the stock
// has.
internal fn Pair.trade_empty<n>(edit self, edit stock: Stock<n>, capacity: Capacity) {
  require @is_empty()

  claim @capacity == capacity and @size() == min(capacity, old stock.count())
  claim every block: Block<n> {
    @copies(block) + stock.copies(block) == old stock.copies(block)
  }

  @capacity = capacity
  @loaded = stock.trade_empty(@loaded.take(), @capacity)
  @top = @loaded.pop()
}

// Trades a full magazine for an empty one. It gives up `previous`, whose blocks were freed longer
// ago and so are less likely to be in this core's cache.
internal fn Pair.trade_full<n>(edit self, edit stock: Stock<n>, capacity: Capacity) {
  require @is_full(), capacity >= @capacity

  claim @capacity == capacity and identical(@blocks(), (old @blocks())[old @capacity..])
  claim every block: Block<n> {
    @copies(block) + stock.copies(block) == old @copies(block) + old stock.copies(block)
  }

  @capacity = capacity
  @previous = stock.trade_full(@previous.take())
}

// Keeps the newest blocks, up to `keep` of them, and gives the rest to the stock. `capacity` is
// smaller if the thread is halved, and the same if it only hands in. Either way, that leaves both a
// block and space for one, so a thread that's alternating needs no visit after it.
internal fn Pair.keep_newest<n>(
  edit self,
  edit stock: Stock<n>,
  capacity: Capacity,
  keep: Capacity,
) {
  require keep <= capacity

  claim @size() == min(old @size(), keep)
  claim @capacity == capacity and identical(@blocks(), (old @blocks()).last_items(keep))
  claim every block: Block<n> {
    @copies(block) + stock.copies(block) == old @copies(block) + old stock.copies(block)
  }

  var blocks = @previous.take()
  blocks.append(@take_loaded())
  @loaded = blocks.split_off(max(blocks.size - keep, 0))
  @top = @loaded.pop()
  @capacity = capacity
  stock.add(blocks)
}

// Makes space for every block that the magazines may hold, so that a push never uses the heap.
internal fn Pair.reserve<n>(edit self) {
  claim identical(self, old self)

  @loaded.reserve_exact(@capacity - @loaded.size)
  @previous.reserve_exact(@capacity - @previous.size)
}

// Adds new blocks. Together with those that it has, they have to fit in one magazine.
internal fn Pair.top_up<n>(edit self, count: Int) {
  require 0 <= count <= @capacity - @size()

  claim never panics

  // It makes as many as `Depot.trade_empty` has booked, and keeps the blocks that it had.
  claim @size() == old @size() + count and identical(@previous, old @previous)
  claim @capacity == old @capacity and @can_pop() == (count > 0 or old @can_pop())
  claim every block: Block<n> {
    @copies(block) == old @copies(block) + if block.is_zeroed() { @size() - old @size() } else { 0 }
  }

  for _ in 0..count { @push(Block.new()) }
}

// Gives every block to the stock.
internal fn Pair.unload<n>(edit self, edit stock: Stock<n>) {
  claim @is_empty()
  claim every block: Block<n> {
    stock.copies(block) == old stock.copies(block) + old @copies(block)
  }

  stock.add(@previous.take())
  stock.add(@take_loaded())
}
