// Makes a block for each number in the range, with that number in it.
fn numbered(from: Int, to: Int) -> Magazine<8> {
  List.filled_by(to - from, i => {
    var block = Block<8>.new()
    block.bytes().store_le64(0, u64(from + i))
    block
  })
}

fn numbers(blocks: Magazine<8>) -> List<Int> {
  blocks.map(block => Int(block.bytes().load_le64(0)))
}

test "the newest magazine of the right size comes back whole" {
  var stock = Stock<8>.new()
  _ = stock.trade_full(numbered(0, 2))
  _ = stock.trade_full(numbered(2, 4))
  _ = stock.trade_full(numbered(4, 8))
  expect numbers(stock.trade_empty([], 2)) == [2, 3]
  expect stock.size() == 6 and stock.loose.is_empty()
}

test "a large magazine is broken up for a thread with small ones" {
  var stock = Stock<8>.new()
  _ = stock.trade_full(numbered(0, 4))
  expect numbers(stock.trade_empty([], 2)) == [2, 3]
  expect numbers(stock.trade_empty([], 2)) == [0, 1]
  expect stock.trade_empty([], 2).is_empty()
}

test "small magazines and loose blocks are merged for a thread with large ones" {
  var stock = Stock<8>.new()
  stock.add(numbered(0, 1))
  _ = stock.trade_full(numbered(1, 3))
  _ = stock.trade_full(numbered(3, 5))
  expect numbers(stock.trade_empty([], 8)).sorted() == [0, 1, 2, 3, 4]
}

test "empty magazines don't pile up" {
  var stock = Stock<8>.new()
  for _ in 0..100 {
    _ = stock.trade_full(numbered(0, 2))
    _ = stock.trade_empty([], 2)
  }

  expect stock.shelves.map(shelf => shelf.empty.size) == [1]
}

test "a surge doesn't leave all its empty magazines behind" {
  var stock = Stock<8>.new()
  for _ in 0..100 { _ = stock.trade_full(numbered(0, 2)) }
  for _ in 0..100 { _ = stock.trade_empty([], 2) }
  expect stock.shelves.map(shelf => shelf.empty.size) == [max_empty_magazines]
}

test "blocks for the heap leave in whole magazines, apart from the remainder" {
  var stock = Stock<8>.new()
  for from in [0, 3, 6] { _ = stock.trade_full(numbered(from, from + 3)) }
  expect stock.remove_magazines(7).map(numbers) == [[6, 7, 8], [3, 4, 5], [2]]
  expect numbers(stock.remove(9)) == [0, 1]
}

type Count = Int where 1 <= it <= 4
type Step = trade_full(Count) | trade_empty(Count) | add(Count) | remove(Count) | trim(Count)

test "each block that goes in comes out exactly once" (steps: List<Step>) {
  var stock = Stock<8>.new(), made = 0, out = List<Int>()
  for step in steps {
    match step {
      :trade_full(count) | :add(count) => {
        blocks = numbered(made, made + count)
        made += count
        if step is :add(_) { stock.add(blocks) } else { expect stock.trade_full(blocks).is_empty() }
      }
      :trade_empty(count) | :remove(count) => {
        blocks = if step is :remove(_) { stock.remove(count) } else { stock.trade_empty([], count) }
        expect blocks.size == min(count, made - out.size)
        out.append(numbers(blocks))
      }
      :trim(count) => {
        removed = stock.remove_magazines(3 * count).flat_map(numbers)
        expect removed.size == min(3 * count, made - out.size)
        out.append(removed)
      }
    }

    expect stock.size() == made - out.size and stock.is_empty() == (made == out.size)
  }

  out.append(numbers(stock.remove(made)))
  expect out.sorted() == List.filled_by(made, i => i)
}
