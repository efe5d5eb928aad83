import random

test "settings that can't work are refused" {
  expect Allowance.new(Settings { threads: each(0, -1), allowance: 99 }) fails :no_threads
  expect Allowance.new(Settings {
    threads: 1,
    allowance: 99,
    min_capacity: 0,
  }) fails :bad_capacities

  expect Allowance.new(Settings { threads: 3, allowance: each(47, -48) }) fails :allowance_too_small
  expect Allowance.new(Settings {
    threads: 1,
    allowance: 99,
    max_capacity: 7,
  }) fails :bad_capacities

  expect Allowance.new(Settings {
    threads: 1,
    allowance: 99,
    visit_threshold: -1,
  }) fails :bad_thresholds
}

test "huge settings are refused without an overflow" {
  most = Int.max_value()
  settings = Settings {
    threads: each(1, most),
    allowance: most,
    min_capacity: most,
    max_capacity: most,
  }

  expect Allowance.new(settings) fails :allowance_too_small
}

// Makes some visits, and returns the capacity after each.
fn Allowance.visit_times(edit self, thread: Size, count: Size) -> List<Int> {
  List.filled_by(count, _ => Int(@visit(thread, limit: none)))
}

test "each doubling takes one more visit than the threshold" {
  var allowance = Allowance.new(Settings { threads: 2, allowance: 999, visit_threshold: 2 })
  expect allowance.visit_times(0, 7) == [8, 8, 16, 16, 16, 32, 32]
  expect allowance.shares[1].capacity == 8 and allowance.granted == 80
}

test "growth stops at the largest capacity" {
  settings = Settings { threads: 1, allowance: 999, max_capacity: each(32, 63), visit_threshold: 0 }
  var allowance = Allowance.new(settings)
  expect allowance.visit_times(0, 4) == [16, 32, 32, 32]
}

test "growth stops at the allowance, and leaves a latecomer its smallest share" {
  var allowance =
    Allowance.new(Settings { threads: 2, allowance: each(80, 95), visit_threshold: 0 })
  expect allowance.visit_times(0, 4) == [16, 32, 32, 32]
  expect allowance.shares[1].capacity == 8
  expect allowance.visit(1, limit: none) == 8 and allowance.granted == 80
}

test "a thread that had to wait grows once another has closed" {
  var allowance = Allowance.new(Settings { threads: 2, allowance: 48, visit_threshold: 1 })
  expect allowance.visit_times(0, 2) == [8, 16]
  expect allowance.visit_times(1, 2) == [8, 8]
  allowance.close(0)
  expect allowance.visit(1, limit: none) == 16 and allowance.granted == 48
}

test "growth toward the largest Int doesn't overflow" {
  most = Int.max_value()
  var allowance =
    Allowance.new(Settings { threads: 1, allowance: most, max_capacity: most, visit_threshold: 0 })
  expect allowance.visit_times(0, 100).last() == 1 << 61
}

test "a checkpoint halves a thread that made at most a quarter of the threshold's visits" {
  var allowance = Allowance.new(Settings { threads: 1, allowance: 999 })
  _ = allowance.visit_times(0, 18)
  expect allowance.checkpoint(0, limit: none) == 32
  visits = each(0..=8)
  _ = allowance.visit_times(0, visits)
  capacity = if visits <= 2 { 16 } else { 32 }
  expect allowance.checkpoint(0, limit: none) == capacity and allowance.granted == 2 * capacity
}

test "visits don't add up across checkpoints" {
  var allowance = Allowance.new(Settings { threads: 1, allowance: 999 })
  for _ in 0..5 {
    expect allowance.visit_times(0, 8).last() == 8
    expect allowance.checkpoint(0, limit: none) == 8
  }
}

// Thread 0 has 32, which leaves too little for thread 1 to double from 8.
fn crowded() -> Allowance {
  var allowance =
    Allowance.new(Settings { threads: 2, allowance: 80, max_capacity: 32, visit_threshold: 4 })
  _ = allowance.visit_times(0, 15)
  allowance
}

test "a thread waits from the visit that earns a doubling, unless it's at the largest capacity" {
  var allowance = crowded()
  expect allowance.shares[0].capacity == 32 and not allowance.shares[0].is_waiting
  for visits in 1..=6 {
    expect allowance.visit(1, limit: none) == 8 and allowance.shares[1].is_waiting == (visits > 4)
  }
}

test "a doubling that doesn't fit neither starts a wait nor ends one" {
  var allowance = crowded()
  was_waiting = each(false, true)
  _ = allowance.visit_times(1, if was_waiting { 5 } else { 4 })
  has_room = each(false, true)
  if has_room { allowance.close(0) }
  expect allowance.visit(1, limit: 127) == 8 and allowance.shares[1].is_waiting == was_waiting
}

test "a wait ends with a period that has no more visits than the threshold" {
  var allowance = crowded()
  visits = each(0..=6)
  for count in [5, visits] {
    _ = allowance.visit_times(1, count)
    _ = allowance.checkpoint(1, limit: none)
    expect allowance.shares[1].is_waiting == (count > 4)
  }
}

test "a thread leaves room for a smaller waiting thread, but not for its equal" {
  spare = each(0, 1)
  var allowance = Allowance.new(Settings {
    threads: 5,
    allowance: 22 + spare,
    min_capacity: 1,
    visit_threshold: 0,
  })

  expect allowance.visit_times(0, 2) == [2, 4]
  for thread in 1..=3 { expect allowance.visit(thread, limit: none) == 2 }
  expect allowance.visit(4, limit: none) == 1 and allowance.visit(2, limit: none) == 2

  // This frees 6, of which thread 4 needs 2.
  allowance.close(0)
  expect allowance.visit(1, limit: none) == 4

  // Now there are 4, which would do for thread 2 if thread 4 weren't waiting.
  allowance.close(3)
  expect allowance.visit(2, limit: none) == 2 and allowance.granted == 18
  allowance.close(4)
  expect allowance.visit(2, limit: none) == 4
}

test "a checkpoint halves once, even if the thread is both quiet and in the way" {
  var allowance = crowded()
  expect allowance.checkpoint(0, limit: none) == 32
  _ = allowance.visit_times(1, 5)
  expect allowance.checkpoint(0, limit: none) == 16
}

test "a checkpoint halves once, even if the thread doesn't fit either" {
  var allowance = crowded()
  if each(false, true) { expect allowance.checkpoint(0, limit: none) == 32 }
  _ = allowance.visit_times(1, each(0, 5))
  expect allowance.checkpoint(0, limit: each(0, 255)) == 16
  expect allowance.checkpoint(1, limit: 0) == 8
}

test "after its checkpoint, a waiting thread has to pass the threshold again" {
  var allowance = crowded()
  _ = allowance.visit_times(1, 5)
  expect allowance.checkpoint(0, limit: none) == 16 and allowance.checkpoint(1, limit: none) == 8
  expect allowance.visit_times(1, 5) == [8, 8, 8, 8, 16]
}

// Each thread ends at least one period above the threshold. Their calls come in any order.
fn Allowance.busy_round(edit self, threads: Int, edit rng: random.Rng, limit: Limit? = none) {
  var has_ended = List.filled(threads, false)
  while has_ended.has(false) {
    thread = rng.below(threads)
    if @shares[thread].visits_since_checkpoint > @settings.visit_threshold and rng.below(3) == 0 {
      _ = @checkpoint(thread, limit)
      has_ended[thread] = true
    } else {
      _ = @visit(thread, limit)
    }
  }
}

test "busy threads settle, with none holding more than twice another's capacity" (seed: u64) {
  is_changed = each(false, true)
  var rng = random.new(seed)
  threads = 2 + rng.below(6)
  min_capacity = 1 + rng.below(5)
  var allowance = Allowance.new(Settings {
    threads,
    allowance: 2 * min_capacity * threads + rng.below(1 << rng.below(13)),
    min_capacity,
    max_capacity: min_capacity + rng.below(1024),
    visit_threshold: rng.below(5),
  })

  // They join one at a time, so the first have taken all that they can.
  for busy in 1..=threads {
    for _ in 0..rng.below(10) { allowance.busy_round(busy, edit rng) }
  }

  // They settle under a new allowance too, whether it's higher or lower.
  if is_changed {
    allowance.set(allowance.granted + rng.below(1 << rng.below(13)))
  }

  // They also do under a limit, even one that leaves some waiting for a doubling that doesn't fit.
  limit: Limit? = if each(false, true) { rng.below(1 << rng.below(15)) } else { none }
  for _ in 0..100 { allowance.busy_round(threads, edit rng, limit) }
  settled = allowance.shares.map(share => share.capacity)
  expect settled.all(one => settled.all(other => one <= 2 * other))
  for _ in 0..20 {
    allowance.busy_round(threads, edit rng, limit)
    expect allowance.shares.map(share => share.capacity) == settled
  }
}
