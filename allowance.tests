test "settings that can't work are refused" {
  expect Allowance.new(Settings { threads: each(0, -1), allowance: 99 }) fails :no_threads
  expect Allowance.new(Settings {
    threads: 1,
    allowance: 99,
    min_capacity: 0,
  }) fails :bad_capacities

  expect Allowance.new(Settings { threads: 3, allowance: each(47, -48) }) fails :allowance_too_small
  expect Allowance.new(Settings {
    threads: 1,
    allowance: 99,
    max_capacity: 7,
  }) fails :bad_capacities

  expect Allowance.new(Settings {
    threads: 1,
    allowance: 99,
    visit_threshold: -1,
  }) fails :bad_thresholds
}

test "huge settings are refused without an overflow" {
  most = Int.max_value()
  settings = Settings {
    threads: each(1, most),
    allowance: most,
    min_capacity: most,
    max_capacity: most,
  }

  expect Allowance.new(settings) fails :allowance_too_small
}

test "the smallest allowance lets every thread open" {
  var allowance = Allowance.new(Settings { threads: 3, allowance: 48 })
  for thread in 0..3 { expect allowance.open(thread) == 8 }
  expect allowance.granted == 48
}

test "a thread has one cache at a time" {
  var allowance = Allowance.new(Settings { threads: 2, allowance: 99 })
  expect allowance.open(each(-1, 2)) fails :no_such_thread
  _ = allowance.open(1)
  expect allowance.open(1) fails :already_open
  allowance.close(1)
  expect allowance.open(1) == 8
}

// Makes some visits, and returns the capacity after each.
fn Allowance.visit_times(edit self, thread: Size, count: Size) -> List<Int> {
  List.filled_by(count, _ => Int(@visit(thread)))
}

test "each doubling takes one more visit than the threshold" {
  var allowance = Allowance.new(Settings { threads: 2, allowance: 999, visit_threshold: 2 })
  expect allowance.visit_times(0, 7) == [8, 8, 16, 16, 16, 32, 32]
  expect allowance.shares[1].capacity == 8 and allowance.granted == 80
}

test "growth stops at the largest capacity" {
  settings = Settings { threads: 1, allowance: 999, max_capacity: each(32, 63), visit_threshold: 0 }
  var allowance = Allowance.new(settings)
  expect allowance.visit_times(0, 4) == [16, 32, 32, 32]
}

test "growth stops at the allowance, and leaves a latecomer its smallest share" {
  var allowance =
    Allowance.new(Settings { threads: 2, allowance: each(80, 95), visit_threshold: 0 })
  expect allowance.visit_times(0, 4) == [16, 32, 32, 32]
  expect allowance.open(1) == 8
  expect allowance.visit(1) == 8 and allowance.granted == 80
}

test "a thread that was refused grows once another has closed" {
  var allowance = Allowance.new(Settings { threads: 2, allowance: 48, visit_threshold: 1 })
  expect allowance.visit_times(0, 2) == [8, 16]
  expect allowance.visit_times(1, 2) == [8, 8]
  allowance.close(0)
  expect allowance.visit(1) == 16 and allowance.granted == 48
}

test "growth toward the largest Int doesn't overflow" {
  most = Int.max_value()
  var allowance =
    Allowance.new(Settings { threads: 1, allowance: most, max_capacity: most, visit_threshold: 0 })
  expect allowance.visit_times(0, 100).last() == 1 << 61
}

test "a checkpoint halves a thread that made at most a quarter of the threshold's visits" {
  var allowance = Allowance.new(Settings { threads: 1, allowance: 999 })
  _ = allowance.visit_times(0, 18)
  expect allowance.checkpoint(0) == 32
  visits = each(0..=8)
  _ = allowance.visit_times(0, visits)
  capacity = if visits <= 2 { 16 } else { 32 }
  expect allowance.checkpoint(0) == capacity and allowance.granted == 2 * capacity
}

test "visits don't add up across checkpoints" {
  var allowance = Allowance.new(Settings { threads: 1, allowance: 999 })
  for _ in 0..5 {
    expect allowance.visit_times(0, 8).last() == 8
    expect allowance.checkpoint(0) == 8
  }
}
