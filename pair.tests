// These two swap magazines as a cache does, but have no depot.
fn Pair.put<n>(edit self, take block: Block<n>) {
  if not @can_push() { @swap() }
  @push(block)
}

fn Pair.get<n>(edit self) -> Block<n> {
  if not @can_pop() { @swap() }
  @pop() else panic("the pair has a block")
}

test "a pair holds two magazines' worth, and hands blocks back newest first" {
  var pair = Pair<1>.new(3)
  for number in 0..6 {
    expect not pair.is_full()
    var block = Block<1>.new()
    block.bytes()[0] = u8(number)
    pair.put(block)
  }

  expect pair.is_full()
  for number in reverse 0..6 { expect pair.get().bytes()[0] == number }
  expect pair.is_empty()
}

test "a trade moves one magazine, and leaves the pair half full" {
  var stock = Stock<1>.new(), giver = Pair<1>.new(3), taker = Pair<1>.new(3)
  for _ in 0..6 { giver.put(Block.new()) }
  giver.trade_full(edit stock, 3)
  expect giver.size() == 3 and stock.size() == 3
  taker.trade_empty(edit stock, 3)
  expect taker.size() == 3 and stock.size() == 0
}

test "new blocks only make up what the stock lacked" {
  var stock = Stock<1>.new(), giver = Pair<1>.new(3), taker = Pair<1>.new(3)
  giver.put(Block.new())
  giver.unload(edit stock)
  taker.trade_empty(edit stock, 3)
  expect giver.is_empty() and taker.size() == 1
  taker.top_up(2)
  expect taker.size() == 3
}

test "shrinking keeps the newest blocks, and leaves space for more" {
  var stock = Stock<1>.new(), pair = Pair<1>.new(4)
  count = each(1..=8)
  for number in 0..count {
    var block = Block<1>.new()
    block.bytes()[0] = u8(number)
    pair.put(block)
  }

  pair.keep_newest(edit stock, 2, keep: 2)
  expect pair.size() == min(count, 2) and stock.size() == count - pair.size()
  expect not pair.is_full() and pair.get().bytes()[0] == count - 1
}

type Small = Int where 1 <= it <= 4
type Step = put(Small) | get(Small) | shrink(Small) | hand_in(Small)

test "a pair acts as one plain stack" (capacity: Small, steps: List<Step>) {
  var stock = Stock<8>.new(), pair = Pair<8>.new(capacity), plain = List<u64>(), serial = u64(0)
  for step in steps {
    match step {
      :put(count) => for _ in 0..min(count, 2 * pair.capacity - plain.size) {
        serial += 1
        var block = Block<8>.new()
        block.bytes().store_le64(0, serial)
        pair.put(block)
        plain.push(serial)
      }
      :get(count) => for _ in 0..min(count, plain.size) {
        expect pair.get().bytes().load_le64(0) == plain.pop()
      }
      :shrink(smaller) => {
        pair.keep_newest(edit stock, smaller, keep: smaller)
        plain = copy plain.last_items(smaller)
      }
      :hand_in(most) => {
        keep = min(most, pair.capacity)
        pair.keep_newest(edit stock, pair.capacity, keep)
        plain = copy plain.last_items(keep)
      }
    }

    expect pair.size() == plain.size and pair.is_empty() == plain.is_empty()
    expect pair.is_full() == (plain.size == 2 * pair.capacity)
  }
}
