// Several threads at once, in many orders, and the ways that a caller can misuse a depot.
import cores
import magazines { BadSettings, Block, Cache, CannotOpen, Depot, Settings, trim, with_cache }
import runtime
import sim
import tasks
import ./helpers { Handoff, Wire, allocate, free, open }

locked port Buffers = Depot<8>
locked port Others = Depot<8>

// There's enough for just one of the three threads to grow at a time, to 2.
const one_grows_to_2 = Settings { threads: 3, allowance: 8, min_capacity: 1, visit_threshold: 1 }

// The first byte of a block says whether it's live.
fn trade_with_others(edit cache: Cache<8>) {
  var sent = allocate(Buffers, edit cache, 5)
  for edit block in sent {
    expect block.bytes()[0] == 0
    block.bytes()[0] = 1
  }

  Wire.put(sent)
  expect Buffers.stats().threads.sum(thread => 2 * thread.capacity) <= 8

  var received = Wire.drain()
  for edit block in received {
    expect block.bytes()[0] == 1
    block.bytes()[0] = 0
  }

  free(Buffers, edit cache, received)
  for _ in 0..2 { cache.checkpoint(Buffers) }
  expect cache.idle_bytes() <= 8 * 2 * cache.capacity()
}

test "threads that free each other's blocks lose none, and stay within the allowance" {
  with Buffers = Depot<8>.new(one_grows_to_2), Wire = Handoff.new() {
    _ = simulate(only: [], () => cores.map([0, 1, 2], thread => {
      with_cache(Buffers, thread, trade_with_others)
    }))

    stats = Buffers.stats()
    expect stats.blocks_made >= 5 and stats.depot_idle_bytes == 8 * stats.blocks_made
    expect stats.granted == 6
    expect stats.threads.sum(thread => thread.depot_visits)
      == Buffers.trade_empty.calls.size + Buffers.trade_full.calls.size
  }
}

// A trim, a close or a report can land between a visit and the making of the blocks that it booked.
test "threads that trim and reopen in the middle of each other's visits lose no block" {
  with Buffers = Depot<8>.new(one_grows_to_2), Wire = Handoff.new() {
    trimmed = simulate(only: [], () => cores.map([0, 1, 2], thread => {
      with_cache(Buffers, thread, trade_with_others)
      count = trim(Buffers, keep: 1)
      with_cache(Buffers, thread, trade_with_others)
      count
    }))

    stats = Buffers.stats()
    expect stats.depot_idle_bytes == 8 * (stats.blocks_made - trimmed.sum())
    expect stats.granted == 6 and stats.threads.all(thread => thread.idle_bytes == 0)
  }
}

test "a block that's freed to another depot belongs to that one" {
  with Buffers = Depot<8>.new(one_grows_to_2), Others = Depot<8>.new(one_grows_to_2) {
    var block = with_cache(Buffers, 0, (edit cache) => cache.allocate(Buffers))
    block.bytes()[0] = 7
    var cache = open(Others, 0)
    cache.free(Others, block)
    cache.close(Others)

    expect Buffers.stats().depot_idle_bytes == 0 and Others.stats().depot_idle_bytes == 8
    expect with_cache(Others, 1, (edit next) => next.allocate(Others)).bytes()[0] == 7
    expect Others.stats().blocks_made == 0
  }
}

const wrong_depot = "a cache was used with a depot other than the one that opened it"

fn panic_message(work: concurrent fn() fails BadSettings | CannotOpen) -> Text {
  tasks.isolated(work) catch _ { return runtime.last_stop()?.message else "no report" }
  "no panic"
}

type Call = allocate | try_allocate | free | checkpoint | close

// The other depot has this thread open too, but with smaller magazines.
test "each call that locks panics on a depot that granted another capacity" {
  sim.allow_panics(1)
  call = each(Call.all)
  settings = Settings { threads: 1, allowance: 4, min_capacity: 1, visit_threshold: 0 }
  report = panic_message(() => {
    with Buffers = Depot<8>.new(settings), Others = Depot<8>.new(settings) {
      with_cache(Others, 0, (edit _) => {
        var cache = open(Buffers, 0)
        live = allocate(Buffers, edit cache, 6)
        match call {
          :allocate => _ = cache.allocate(Others)
          :try_allocate => _ = cache.try_allocate(Others)
          :free => free(Others, edit cache, live)
          :checkpoint => cache.checkpoint(Others)
          :close => cache.close(Others)
        }

        // Closing the two caches could panic too, and hide that this call didn't.
        panic("the mix-up went unnoticed")
      })
    }
  })

  expect report == wrong_depot
}

test "a cache can't outgrow its depot's allowance by visiting a roomier depot" {
  sim.allow_panics(1)
  report = panic_message(() => {
    small = Depot<8>.new(Settings { threads: 1, allowance: 16 })
    roomy = Depot<8>.new(Settings { threads: 1, allowance: 4096 })
    with Buffers = small, Others = roomy {
      with_cache(Others, 0, (edit _) => with_cache(Buffers, 0, (edit cache) => {
        for _ in 0..5000 { _ = cache.allocate(Others) }
        if 2 * cache.capacity() > 16 { panic("the cache outgrew its allowance") }
      }))
    }
  })

  expect report == wrong_depot
}

type Thread = Int where 0 <= it <= 1
type Blocks = Int where 0 <= it <= 12

// A depot's settings, and what one of its threads has done so far.
data Past { is_roomy: Bool, thread: Thread, allocations: Blocks }

fn Past.depot(self) -> Depot<8> {
  Depot<8>.new(
    if @is_roomy { Settings { ..one_grows_to_2, allowance: 64 } } else { one_grows_to_2 }
  )
}

fn Past.cache(self, depot: port Depot<8>) -> Cache<8> {
  var cache = open(depot, @thread)
  for _ in 0..@allocations { _ = cache.allocate(depot) }
  cache
}

test "no depot serves another's cache, however alike the two are" (ours: Past, other: Past) {
  sim.allow_panics(1)
  call = each(Call.all)

  // In the second of these, the wrong depot has no cache open for our thread.
  theirs = each(ours, Past { ..ours, thread: 1 - ours.thread }, other)
  report = panic_message(() => {
    with Buffers = ours.depot(), Others = theirs.depot() {
      live = with_cache(Buffers, 2, (edit cache) => allocate(Buffers, edit cache, 99))
      var cache = ours.cache(Buffers)
      _rightful = theirs.cache(Others)
      match call {
        :allocate => for _ in 0..99 { _ = cache.allocate(Others) }
        :try_allocate => for _ in 0..99 { _ = cache.try_allocate(Others) }
        :free => free(Others, edit cache, live)
        :checkpoint => cache.checkpoint(Others)
        :close => cache.close(Others)
      }

      panic("the mix-up went unnoticed")
    }
  })

  expect report == wrong_depot
}
