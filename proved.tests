// The laws would hold of a Program that could never be made or run, so this runs one.
test "a program goes through a surge, a lull, a lower allowance, a trim and a limit" {
  var program =
    Program.new(Settings { threads: 2, allowance: 16, min_capacity: 2, visit_threshold: 1 })
  for thread in 0..2 { expect program.open(thread) succeeds }

  live = List.filled_by(20, _ => program.allocate(0))
  for block in take live { program.free(1, block) }
  expect program.stats().threads.map(stats => (stats.capacity, stats.depot_visits))
    == [(4, 6), (4, 4)]

  for _ in 0..2 { program.checkpoint(0) }
  expect program.stats().granted == 12
  expect program.set_allowance(11) fails :below_granted(12)
  expect program.set_allowance(12) succeeds

  for thread in 0..2 { program.close(thread) }
  program.trim(keep: 1)
  expect program.trimmed == 21 and program.stats().blocks_made == 22

  program.set_limit(1)
  expect program.open(0) succeeds
  expect program.try_allocate(0) is not none
  expect program.try_allocate(0) is none
  program.close(0)
  program.finish()
}

test "a program with one thread declines a payment, and then accepts one" {
  var limited = Limited.new(Settings { threads: 1, allowance: 16 }, limit: 1)
  expect limited.open(0) succeeds
  payment = limited.allocate(0)
  decline = limited.allocate(0)
  limited.free(0, decline)
  limited.checkpoint(0)
  expect limited.try_allocate(0) is none
  expect limited.set_allowance(32) succeeds
  limited.free(0, payment)
  expect limited.try_allocate(0) is not none
  limited.close(0)
  limited.trim(keep: 0)
  Limited { program, .. } = take limited
  program.finish()
}

fn Program.finish(take self) {
  Program { slots, lost, .. } = take self
  lost.drop_empty()
  for slot in take slots {
    if slot is some(_cache) { panic("every cache was closed") }
  }
}
