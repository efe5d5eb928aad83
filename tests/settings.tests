// Which settings and thread numbers a depot accepts, and what it says of the others.
import magazines { Depot, Settings, with_cache }
import ./helpers { held, open_all, surge, total, usual, visits }

locked port Buffers = Depot<512>

fn failure_of(settings: Settings) -> Text? {
  _ = Depot<512>.new(settings) catch failure { return "{failure}" }
  none
}

test "making a depot reports the first setting that can't work" {
  var settings = Settings { threads: 0, allowance: 0, min_capacity: 0, visit_threshold: -1 }
  expect failure_of(settings) == "threads must be at least 1"
  settings.threads = 2
  expect failure_of(settings) == "min_capacity must be from 1 to max_capacity"
  settings.min_capacity = usual.min_capacity
  expect failure_of(settings) == "visit_threshold can't be negative"
  expect failure_of(Settings { ..usual, allowance: 31 })
    == "allowance must be at least 2 * min_capacity * threads"
  expect failure_of(Settings { ..usual, allowance: 32 }) is none
}

test "the smallest allowance lets every thread open"
    with Buffers = Depot<512>.new(Settings { threads: 3, allowance: 48 }) {
  caches = open_all(Buffers, 3)
  expect caches.all(cache => cache.capacity() == 8) and Buffers.stats().granted == 48
  for cache in take caches { cache.close(Buffers) }
}

test "a thread has one cache at a time" with Buffers = Depot<512>.new(usual) {
  expect with_cache(Buffers, each(-1, 2), (edit _) => {}) fails :no_such_thread
  with_cache(Buffers, 1, (edit _) => {
    expect with_cache(Buffers, 1, (edit _) => {}) fails :already_open
  })

  expect with_cache(Buffers, 1, (edit cache) => cache.capacity()) == 8
}

test "an opening that fails says why, and changes nothing" with Buffers = Depot<512>.new(usual) {
  no_such_thread = "a thread's number must be from 0 to one less than the depot's threads"
  (thread, expected) =
    each((-1, no_such_thread), (2, no_such_thread), (0, "that thread already has a cache open"))
  with_cache(Buffers, 0, (edit cache) => {
    surge(Buffers, edit cache, 20)
    before = Buffers.stats()
    outcome = with_cache(Buffers, thread, (edit _) => "it opened") catch failure { "{failure}" }
    expect outcome == expected
    expect Buffers.stats() == before and held(cache) == 16
  })
}

test "capacities are `min_capacity` doubled, even if `max_capacity` isn't one of those"
    with Buffers = Depot<512>.new(Settings { ..usual, min_capacity: 3, max_capacity: 20 }) {
  with_cache(Buffers, 0, (edit cache) => {
    surge(Buffers, edit cache, 1000)
    expect cache.capacity() == 12 and visits(Buffers, 0) == 176
    expect held(cache) == 18 and total(Buffers) == 1002
    for expected in [(12, 18), (6, 6), (3, 3), (3, 3)] {
      cache.checkpoint(Buffers)
      expect (cache.capacity(), held(cache)) == expected
    }
  })
}
