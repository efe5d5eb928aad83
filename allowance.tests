test "settings that can't work are refused" {
  expect Allowance.new(Settings { threads: each(0, -1), allowance: 99 }) fails :no_threads
  expect Allowance.new(Settings {
    threads: 1,
    allowance: 99,
    min_capacity: 0,
  }) fails :bad_capacities

  expect Allowance.new(Settings { threads: 3, allowance: each(47, -48) }) fails :allowance_too_small
}

test "huge settings are refused without an overflow" {
  most = Int.max_value()
  settings = Settings { threads: each(1, most), allowance: most, min_capacity: most }
  expect Allowance.new(settings) fails :allowance_too_small
}

test "the smallest allowance lets every thread open" {
  var allowance = Allowance.new(Settings { threads: 3, allowance: 48 })
  for thread in 0..3 { expect allowance.open(thread) == 8 }
  expect allowance.granted() == 48
}

test "a thread has one cache at a time" {
  var allowance = Allowance.new(Settings { threads: 2, allowance: 99 })
  expect allowance.open(each(-1, 2)) fails :no_such_thread
  _ = allowance.open(1)
  expect allowance.open(1) fails :already_open
  allowance.close(1)
  expect allowance.open(1) == 8
}
