// What becomes of a cache when a panic or a limit stops its work, and the program carries on.
import magazines {
  Block, Cache, CannotOpen, Depot, Settings, set_allowance, set_limit, trim, with_cache,
}
import sim
import tasks
import ./helpers { Handoff, Wire, allocate, free, in_depot, open, surge, total, usual }

locked port Buffers = Depot<8>
locked port Messages = Depot<512>

// There's enough for just one of the two threads to grow, to 16.
const one_grows_to_16 = Settings { threads: 2, allowance: 34, min_capacity: 1, visit_threshold: 0 }

test "a thread serves its next request after one has panicked"
    with Buffers = Depot<8>.new(one_grows_to_16) {
  sim.allow_panics(1)
  expect tasks.isolated(() => with_cache(Buffers, 0, (edit cache) => {
    if cache.allocate(Buffers).bytes()[0] == 0 { panic("a bad message") }
  })) fails tasks.StopReport(_)

  expect with_cache(Buffers, 0, (edit cache) => cache.capacity()) == 1
}

type Ending = returns | declines | panics | runs_out_of_memory | is_canceled
type Thread = Int where 0 <= it <= 1

data Request { thread: Thread, allocations: u8, ending: Ending }
data Declined {}

fn handle(edit cache: Cache<8>, request: Request) {
  for _ in 0..request.allocations { _ = cache.allocate(Buffers) }
  match request.ending {
    :returns => {}
    :declines => fail Declined {}
    :panics => panic("a bad message")
    :runs_out_of_memory => expect List.filled(4 << 20, u8(0)).is_empty()
    :is_canceled => expect tasks.sleep(1h) is not :woke
  }
}

// Fails only if the request couldn't open its cache.
fn serve(request: Request) fails CannotOpen {
  tasks.limit_waits(1s, () => tasks.isolated(limits: tasks.Limits { memory: 1 << 20 }, () => {
    with_cache(
      Buffers,
      request.thread,
      (edit cache) => handle(edit cache, request),
    ) catch Declined(_) {}
  })) catch tasks.StopReport(_) {}
}

test "however a thread's requests end, it can open again, and the allowance comes back" (
  requests: [Request; 4],
) with Buffers = Depot<8>.new(one_grows_to_16) {
  sim.allow_panics(requests.count(request => request.ending is :panics | :runs_out_of_memory))
  for request in requests { serve(request) }

  expect with_cache(Buffers, 0, (edit cache) => (cache.capacity(), cache.idle_bytes())) == (1, 0)
  with_cache(Buffers, 1, (edit cache) => {
    stats = Buffers.stats()
    expect stats.granted == 4 and stats.threads.all(thread => thread.idle_bytes == 0)
    _ = allocate(Buffers, edit cache, 100)
    expect cache.capacity() == 16
  })
}

test "a request that's still running keeps its cache" with Buffers = Depot<8>.new(one_grows_to_16) {
  _ = tasks.all(
    () => serve(Request { thread: 0, allocations: 9, ending: :is_canceled }),
    () => {
      _ = tasks.sleep(1ms)
      expect serve(Request { thread: 0, allocations: 0, ending: :returns }) fails :already_open
    },
  )
}

port Parked {
  put(take cache: Cache<8>)
}

locked type Parking { caches: List<Cache<8>> = [] }

Parking is Parked {
  fn put(edit self, take cache: Cache<8>) { @caches.push(cache) }
}

test "a cache that a program keeps outlives the request that opened it"
    with Buffers = Depot<8>.new(one_grows_to_16) {
  var parking = Parking {}
  with Parked = edit parking {
    tasks.isolated(() => Parked.put(Cache.open(Buffers, 0))) catch _ { panic("thread 0 is free") }
  }

  expect with_cache(Buffers, 0, (edit _) => 1) fails :already_open
  Parking { caches } = take parking
  for cache in take caches { cache.close(Buffers) }
}

test "just one of the requests that race for a stopped one's thread gets it"
    with Buffers = Depot<8>.new(one_grows_to_16) {
  sim.allow_panics(1)
  serve(Request { thread: 0, allocations: 99, ending: :panics })
  opened = simulate(only: [], () => tasks.map_index(3, _ => {
    serve(Request { thread: 0, allocations: 9, ending: :is_canceled }) catch :already_open {
      return false
    }

    true
  }))

  expect opened.count(has_opened => has_opened) == 1 and Buffers.stats().granted == 4
}

test "a stopped thread waits until its cache is taken back"
    with Buffers = Depot<8>.new(one_grows_to_16) {
  sim.allow_panics(1)
  reopens = each(false, true)
  with_cache(Buffers, 0, (edit cache) => {
    _ = allocate(Buffers, edit cache, 100)
    serve(Request { thread: 1, allocations: 1, ending: :panics })
    if reopens {
      with_cache(Buffers, 1, (edit _) => cache.checkpoint(Buffers))
    } else {
      cache.checkpoint(Buffers)
    }

    expect cache.capacity() == if reopens { 16 } else { 8 }
  })
}

test "blocks that are lost with stopped work stay in the total until its own thread opens"
    with Buffers = Depot<8>.new(one_grows_to_16) {
  sim.allow_panics(1)
  set_limit(Buffers, 2)
  serve(Request { thread: 0, allocations: 2, ending: :panics })
  with_cache(Buffers, 1, (edit cache) => {
    expect Buffers.stats().total == 2 and cache.try_allocate(Buffers) is none
    if each(false, true) { reopen(0) } else { set_limit(Buffers, 4) }
    expect cache.try_allocate(Buffers) is not none
  })
}

test "stopped work loses only the refusals that the depot hadn't heard of"
    with Buffers = Depot<8>.new(one_grows_to_16) {
  sim.allow_panics(1)
  set_limit(Buffers, 0)
  expect tasks.isolated(() => with_cache(Buffers, 0, (edit cache) => {
    decline = cache.allocate(Buffers)
    cache.free(Buffers, decline)
    for _ in 0..3 { _ = cache.try_allocate(Buffers) }
    cache.checkpoint(Buffers)
    if cache.try_allocate(Buffers) is none { panic("a bad message") }
  })) fails tasks.StopReport(_)

  expect Buffers.stats().threads[0].refusals == 3
  expect with_cache(Buffers, 0, (edit cache) => cache.try_allocate(Buffers)) is none
  expect Buffers.stats().threads[0].refusals == 4
}

test "a stopped thread's capacity holds up a lowering until it opens again"
    with Buffers = Depot<8>.new(one_grows_to_16) {
  sim.allow_panics(1)
  serve(Request { thread: 0, allocations: 99, ending: :panics })
  expect set_allowance(Buffers, 4) fails :below_granted(34)
  with_cache(Buffers, 0, (edit _) => {})
  set_allowance(Buffers, 4)
  expect Buffers.stats().allowance == 4
}

test "a change outlasts the request that made it" with Buffers = Depot<8>.new(one_grows_to_16) {
  sim.allow_panics(1)
  expect tasks.isolated(() => {
    set_allowance(Buffers, 99)
    expect set_allowance(Buffers, 3) fails :too_small
    panic("a bad message")
  }) fails tasks.StopReport(_)

  expect Buffers.stats().allowance == 99
}

fn reopen(thread: Int) {
  with_cache(Buffers, thread, (edit _) => {})
}

// Runs a request that does its work, and then panics.
fn panic_after(thread: Int, work: concurrent fn(edit Cache<8>)) {
  expect tasks.isolated(() => with_cache(Buffers, thread, (edit cache) => {
    work(edit cache)
    panic("a bad message")
  })) fails tasks.StopReport(_)
}

test "requests that panic with a block don't use up the limit" with Buffers = Depot<8>.new(usual) {
  sim.allow_panics(200)
  set_limit(Buffers, 1000)
  for _ in 0..200 {
    panic_after(0, (edit cache) => { _ = cache.try_allocate(Buffers) })
  }

  reopen(0)
  stats = Buffers.stats()
  expect stats.threads[0].refusals == 0
  expect stats.total == 0 and stats.peak == 8 and stats.written_off == 1600
}

test "what stopped work gave back to the depot stays in the total"
    with Buffers = Depot<8>.new(usual) {
  sim.allow_panics(1)
  panic_after(0, (edit cache) => { surge(Buffers, edit cache, 20) })

  expect total(Buffers) == 24 and Buffers.stats().written_off == 0
  for _ in 0..2 { reopen(0) }
  stats = Buffers.stats()
  expect stats.total == 8 and stats.depot_idle_bytes == 8 * 8 and stats.written_off == 16
}

test "blocks that stopped work passed on are written off too, but the total stops at 0"
    with Buffers = Depot<8>.new(usual), Wire = Handoff.new() {
  sim.allow_panics(1)
  panic_after(0, (edit cache) => Wire.put(allocate(Buffers, edit cache, 20)))
  is_trimmed = each(false, true)
  with_cache(Buffers, 1, (edit cache) => free(Buffers, edit cache, Wire.drain()))
  if is_trimmed { trim(Buffers, keep: 0) }
  reopen(0)
  expect total(Buffers) == 0 and Buffers.stats().written_off == if is_trimmed { 4 } else { 24 }
}

test "stopped work that gave up more than it got doesn't raise the total"
    with Buffers = Depot<8>.new(usual), Wire = Handoff.new() {
  sim.allow_panics(1)
  with_cache(Buffers, 0, (edit cache) => Wire.put(allocate(Buffers, edit cache, 20)))
  panic_after(1, (edit cache) => free(Buffers, edit cache, Wire.drain()))
  reopen(1)
  expect total(Buffers) == 24 and Buffers.stats().written_off == 0
}

test "a thread's earlier caches have no part in what's written off"
    with Buffers = Depot<8>.new(usual) {
  sim.allow_panics(1)
  _live = with_cache(Buffers, 0, (edit cache) => allocate(Buffers, edit cache, 20))
  panic_after(0, (edit _) => {})
  reopen(0)
  expect total(Buffers) == 24 and Buffers.stats().written_off == 0
}

test "an opening notes the excess that's left after the write-off"
    with Buffers = Depot<8>.new(usual) {
  sim.allow_panics(1)
  set_limit(Buffers, 1)
  var live = with_cache(Buffers, 1, (edit cache) => allocate(Buffers, edit cache, 2))
  panic_after(0, (edit cache) => { _ = allocate(Buffers, edit cache, 5) })
  with_cache(Buffers, 0, (edit cache) => {
    free(Buffers, edit cache, live.take())
    expect total(Buffers) == 2 and cache.try_allocate(Buffers) is not none
    expect cache.try_allocate(Buffers) is none
  })
}

test "a stopped cache from `Cache.open` stays open, and isn't written off"
    with Messages = Depot<512>.new(usual) {
  sim.allow_panics(1)
  expect tasks.isolated(() => {
    var cache = open(Messages, 0)
    _live = allocate(Messages, edit cache, 100)
    panic("a bad message")
  }) fails tasks.StopReport(_)

  expect with_cache(Messages, 0, (edit _) => {}) fails :already_open
  expect with_cache(Messages, 1, (edit _) => {}) succeeds
  stats = Messages.stats()
  expect stats.total == 112 and stats.written_off == 0
  expect stats.threads[0].capacity == 16 and stats.granted == 48
}

test "a block that's lost after its `with_cache` has ended stays in the total"
    with Messages = Depot<512>.new(usual) {
  sim.allow_panics(1)
  expect tasks.isolated(() => {
    block = with_cache(Messages, 0, (edit cache) => cache.allocate(Messages))
    if block.bytes()[0] == 0 { panic("a bad message") }
  }) fails tasks.StopReport(_)

  with_cache(Messages, 0, (edit _) => {})
  expect total(Messages) == 8 and in_depot(Messages) == 7 and Messages.stats().written_off == 0
}

type Act = allocate(u8) | try_allocate(u8) | free(u8) | checkpoint

// Work that keeps its blocks to itself. Running out of memory can stop it in the middle of a call.
data Doomed { acts: List<Act>, runs_out_of_memory: Bool }

fn Doomed.run(self, edit cache: Cache<8>) {
  var live = List<Block<8>>()
  for act in @acts {
    match act {
      :allocate(count) => for _ in 0..count { live.push(cache.allocate(Buffers)) }
      :try_allocate(count) => for _ in 0..count {
        live.push(cache.try_allocate(Buffers) else break)
      }
      :free(count) => for _ in 0..count { cache.free(Buffers, live.pop() else break) }
      :checkpoint => cache.checkpoint(Buffers)
    }

    _ = tasks.yield_now()
  }

  while @runs_out_of_memory { live.push(cache.allocate(Buffers)) }
  panic("a bad message")
}

test "once stopped caches are taken back, the total is just the blocks that still exist" (
  limit: u8?,
  kept: u8,
  requests: [[Doomed; 2]; 2],
) with Buffers = Depot<8>.new(Settings { ..usual, threads: 3, visit_threshold: 1 }) {
  sim.allow_panics(4)
  set_limit(Buffers, limit.map(blocks => Int(blocks)))
  live = with_cache(Buffers, 2, (edit cache) => allocate(Buffers, edit cache, kept))

  // Two threads take turns between their acts, and each serves two requests.
  tasks.each_index(2, thread => {
    for request in requests[thread] {
      expect tasks.isolated(limits: tasks.Limits { memory: 64 << 10 }, () => {
        with_cache(Buffers, thread, (edit cache) => request.run(edit cache))
      }) fails tasks.StopReport(_)
    }
  })

  for thread in 0..2 { reopen(thread) }
  expect total(Buffers) == live.size + in_depot(Buffers)
}
