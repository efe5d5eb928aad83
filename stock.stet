// The depot's free blocks, kept in whole magazines wherever that's possible.
import ./block { Block, Magazine }

// A shelf needs only a few for steady trading. A surge hands in thousands, which would then sit
// idle.
const max_empty_magazines = 16

// The magazines of one capacity. Empty ones are kept so that a trade needn't use the heap.
type Shelf<n> { capacity: Int, full: List<Magazine<n>> = [], empty: List<Magazine<n>> = [] }
  claim @capacity >= 0
  claim every magazine in @full { magazine.size == @capacity }
  claim every magazine in @empty { magazine.is_empty() }

// `loose` has the blocks that didn't come in a full magazine, or were left when one was broken up.
internal type Stock<n> { shelves: List<Shelf<n>> = [], loose: List<Block<n>> = [] }

internal fn Stock.new<n>() -> Stock<n> { Stock {} }

// The number of blocks in stock.
internal fn Stock.size<n>(self) -> Int {
  claim result == @count()

  @loose.size + @shelves.sum(shelf => shelf.full.size * shelf.capacity)
}

internal fn Stock.is_empty<n>(self) -> Bool {
  claim result == (@count() == 0)

  @loose.is_empty() and @shelves.all(shelf => shelf.full.is_empty() or shelf.capacity == 0)
}

// Takes a full magazine, and returns an empty one.
internal fn Stock.trade_full<n>(edit self, take full: Magazine<n>) -> Magazine<n> {
  claim result.is_empty() and @count() == old @count() + old full.size
  claim every block: Block<n> { @copies(block) == old @copies(block) + full.count_of(block) }

  capacity = full.size
  if edit @shelves.first_where(shelf => shelf.capacity == capacity) is some(shelf) {
    shelf.full.push(full)
    return shelf.empty.pop() else []
  }

  @shelves.push(Shelf { capacity, full: [full] })
  []
}

// Takes an empty magazine, and returns one that has `capacity` blocks, or all that are left.
internal fn Stock.trade_empty<n>(edit self, take empty: Magazine<n>, capacity: Int) -> Magazine<n> {
  require empty.is_empty(), capacity >= 0

  claim result.size == min(capacity, old @count()) and @count() == old @count() - result.size
  claim every block: Block<n> {
    @copies(block) + result.count_of(block) == old @copies(block)
  }

  if edit @shelves.first_where(shelf => shelf.capacity == capacity) is some(shelf)
      and shelf.full.pop() is some(full) {
    if shelf.empty.size < max_empty_magazines { shelf.empty.push(empty) }
    return full
  }

  @remove(capacity)
}

internal fn Stock.add<n>(edit self, take blocks: List<Block<n>>) {
  claim @count() == old @count() + old blocks.size
  claim every block: Block<n> {
    @copies(block) == old @copies(block) + blocks.count_of(block)
  }

  @loose.append(blocks)
}

// Returns `count` blocks, or all that are left. It breaks up magazines of any capacity, so that a
// block isn't stranded when the threads that traded in its size have moved on to another.
internal fn Stock.remove<n>(edit self, count: Int) -> List<Block<n>> {
  require count >= 0

  claim result.size == min(count, old @count()) and @count() == old @count() - result.size
  claim every block: Block<n> {
    @copies(block) + result.count_of(block) == old @copies(block)
  }

  for edit shelf in @shelves { shelf.break_up(edit @loose, count) }

  @loose.split_off(max(@loose.size - count, 0))
}

// Like `remove`, but for a large `count`. It leaves the blocks in their magazines, and so copies
// few of them.
internal fn Stock.remove_magazines<n>(edit self, count: Int) -> List<Magazine<n>> {
  require count >= 0

  claim blocks_in(result) == min(count, old @count())
  claim @count() == old @count() - blocks_in(result)
  claim every block: Block<n> {
    @copies(block) + copies_in(result, block) == old @copies(block)
  }

  var removed = List<Magazine<n>>(), wanted = count
  for edit shelf in @shelves { wanted -= shelf.move_whole(edit removed, wanted) }

  removed.push(@remove(wanted))
  removed
}

// Moves full magazines to `removed`, with at most `most` blocks in all, and returns how many
// blocks.
fn Shelf.move_whole<n>(edit self, edit removed: List<Magazine<n>>, most: Int) -> Int {
  require most >= 0

  claim 0 <= result <= most and @count() == old @count() - result
  claim blocks_in(removed) == blocks_in(old removed) + result
  claim every block: Block<n> {
    @copies(block) + copies_in(removed, block) == old @copies(block) + copies_in(old removed, block)
  }

  var moved = 0
  while @capacity <= most - moved and @full.pop() is some(full) {
    moved += full.size
    removed.push(full)
  }

  moved
}

// Pours full magazines into `loose` until that has `count` blocks, or the shelf has no more.
fn Shelf.break_up<n>(edit self, edit loose: List<Block<n>>, count: Int) {
  claim @count() + loose.size == old @count() + old loose.size
  claim loose.size >= old loose.size and (loose.size >= count or @full.is_empty())
  claim every block: Block<n> {
    @copies(block) + loose.count_of(block) == old @copies(block) + (old loose).count_of(block)
  }

  while loose.size < count and @full.pop() is some(full) { loose.append(full) }
}

internal spec fn blocks_in<n>(magazines: [Magazine<n>]) -> Int {
  magazines.sum(magazine => magazine.size)
}

spec fn Shelf.count<n>(self) -> Int { blocks_in(@full) }

// Counts the blocks in each magazine, and doesn't go by the shelves' labels.
internal spec fn Stock.count<n>(self) -> Int { @loose.size + @shelves.sum(shelf => shelf.count()) }

// A proof tells blocks apart by their bytes, so "each block is in just one place" is stated as: for
// any bytes, the number of blocks that hold them doesn't change. Unlike a plain count, that's
// broken by swapping a block for a new one, or by writing to a free one.
internal spec fn copies_in<n>(magazines: [Magazine<n>], block: Block<n>) -> Int {
  claim result >= 0

  magazines.sum(magazine => magazine.count_of(block))
}

spec fn Shelf.copies<n>(self, block: Block<n>) -> Int { copies_in(@full, block) }

internal spec fn Stock.copies<n>(self, block: Block<n>) -> Int {
  @loose.count_of(block) + @shelves.sum(shelf => shelf.copies(block))
}
