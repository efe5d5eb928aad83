// Times a payment switch's day, with lulls, busy spells and surges: `day [DAYS] [waves]`.
// Usually each arrival pushes out the oldest message. With `waves`, all leave once enough have
// come.
import cores
import magazines { Block, Cache, Depot, Settings, trim, with_cache }
import random
import tasks

const block_size = 512
const threads = 4
const allowance = 4096

const hours = 10
const spell_messages = 20_000
const surge_messages = 100_000
const batch_size = 64
const checkpoint_interval = 5000
const stats_interval = 100_000

type Buffer = Block<block_size>

locked port Buffers = Depot<block_size>
locked port Inboxes = Inbox { put, finish, collect }
locked port Checksum = Sum { add, get }

type Sum { total: u64 = 0 }

fn Sum.add(edit self, amount: u64) { @total += amount }

fn Sum.get(self) -> u64 { @total }

// The buffers that one thread has been handed to free. Each operation's first argument picks the
// inbox.
type Inbox { batches: List<List<Buffer>> = [], is_finished: Bool = false }

fn Inbox.put(edit self, _thread: Int, take batch: List<Buffer>) { @batches.push(batch) }

fn Inbox.finish(edit self, _thread: Int) { @is_finished = true }

fn Inbox.collect(edit self, _thread: Int) -> Inbox {
  Inbox { batches: @batches.take(), is_finished: @is_finished }
}

data Spell { messages: Int, in_flight: Int, hands_off: Bool }

// Each hour has a million messages. Its rush starts at a different time on each thread, and has a
// surge somewhere inside it.
fn plan_day(edit rng: random.Rng) -> List<Spell> {
  var day = List<Spell>()
  for _ in 0..hours {
    lulls = List.filled_by(25, _ => Spell {
      messages: spell_messages,
      in_flight: 1 + rng.below(8),
      hands_off: false,
    })

    var rush = List.filled_by(20, _ => Spell {
      messages: spell_messages,
      in_flight: 100 + rng.below(1901),
      hands_off: true,
    })

    surge = Spell {
      messages: surge_messages,
      in_flight: 20_000 + rng.below(80_001),
      hands_off: true,
    }

    rush.insert(rng.below(rush.size), surge)
    start = rng.below(lulls.size)
    day.extend(lulls[..start])
    day.extend(rush)
    day.extend(lulls[start..])
  }

  day
}

type Worker {
  thread: Int,
  in_flight: Deque<Buffer> = Deque(),
  outgoing: List<Buffer> = [],
  // The sum of the numbers in the headers that this thread has read.
  checksum: u64 = 0,
}

fn Worker.neighbor(self) -> Int { (@thread + 1) % threads }

inline fn Worker.read_and_free(edit self, edit cache: Cache<block_size>, take buffer: Buffer) {
  number = buffer.bytes().load_le64(0)
  if buffer.bytes().load_le64(8) != ~number { panic("a header is as it was written") }
  @checksum += number
  cache.free(Buffers, buffer)
}

fn Worker.send_batch(edit self) {
  Inboxes.put(@neighbor(), @outgoing.take())
  @outgoing.reserve(batch_size)
}

// Frees what this thread has been handed, and returns whether that's the last of it.
fn Worker.empty_inbox(edit self, edit cache: Cache<block_size>) -> ignorable Bool {
  Inbox { batches, is_finished } = Inboxes.collect(@thread)
  for batch in take batches {
    for buffer in take batch { @read_and_free(edit cache, buffer) }
  }

  is_finished
}

fn Worker.serve(edit self, edit cache: Cache<block_size>, day: [Spell], in_waves: Bool) {
  var received = u64(0), answered = u64(0)
  for spell in day {
    staying = if in_waves { 0 } else { spell.in_flight - 1 }
    for _ in 0..spell.messages {
      var buffer = cache.allocate(Buffers)
      buffer.bytes().store_le64(0, received)
      buffer.bytes().store_le64(8, ~received)
      @in_flight.push_back(buffer)
      received += 1

      if @in_flight.size >= spell.in_flight {
        while @in_flight.size > staying and @in_flight.pop_front() is some(oldest) {
          answered += 1
          if spell.hands_off and answered % 4 == 0 {
            @outgoing.push(oldest)
            if @outgoing.size == batch_size { @send_batch() }
          } else {
            @read_and_free(edit cache, oldest)
          }
        }
      }

      if received % checkpoint_interval == 0 {
        @empty_inbox(edit cache)
        cache.checkpoint(Buffers)
        if received % stats_interval == 0 and Buffers.stats().granted > allowance {
          panic("capacity stays within the allowance")
        }
      }
    }
  }
}

fn Worker.end_day(edit self, edit cache: Cache<block_size>) {
  while @in_flight.pop_front() is some(oldest) { @read_and_free(edit cache, oldest) }
  @send_batch()
  Inboxes.finish(@neighbor())
  while not @empty_inbox(edit cache) and tasks.sleep(50us) is :woke {}
}

fn run_day(number: Int, in_waves: Bool) {
  with Inboxes = List.filled_by(threads, _ => Inbox {}) {
    cores.each(threads, thread => with_cache(Buffers, thread, (edit cache) => {
      var rng = random.new(u64(number * threads + thread)), worker = Worker { thread }
      worker.serve(edit cache, plan_day(edit rng), in_waves)
      worker.end_day(edit cache)
      Checksum.add(worker.checksum)
    }))
  }

  trim(Buffers, keep: 4096)
}

// The report gives averages for a day, so there has to be one.
type Days = Int where it >= 1

fn main() -> u8 {
  days = Days.of(Env.args().first()?.to_int() else 20) else {
    Log.line("the benchmark needs at least one day")
    return 2
  }

  in_waves = Env.args().any(arg => arg == "waves")
  with Buffers = Depot<block_size>.new(Settings { threads, allowance }), Checksum = Sum {} {
    start = Clock.monotonic()
    for day in 0..days { run_day(day, in_waves) }
    elapsed = Clock.monotonic() - start

    // The output is the same in every run. What depends on timing goes to the log.
    stats = Buffers.stats()
    Console.print("checksum {Checksum.get()}, {stats.depot_idle_bytes} idle bytes")
    visits = stats.threads.sum(thread => thread.depot_visits)
    Log.line(
      "each day: {(elapsed / days).ms()} ms, {visits / days} visits, {stats.blocks_made / days} blocks made"
    )
  }

  0
}
