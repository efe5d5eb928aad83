// A day at a payment switch. Four threads each serve a channel, and the channels are busy at
// different hours. Watch the magazines grow in a rush, and shrink after it.
import cores
import magazines { Cache, Depot, Settings, with_cache }

const message_size = 512

locked port Buffers = Depot<message_size>

table Channel | first_busy_hour: Int | last_busy_hour: Int {
  transit     | 1                    | 2
  shops       | 2                    | 4
  online      | 7                    | 8
  admin       | 0                    | -1
}

const hours = 12
const batches_per_hour = 200

// How many messages a channel has in flight at once.
fn Channel.load(self, hour: Int) -> Int {
  if @first_busy_hour <= hour <= @last_busy_hour { 400 } else { 3 }
}

fn handle_batch(edit cache: Cache<message_size>, messages: Int) {
  in_flight = List.filled_by(messages, number => {
    var buffer = cache.allocate(Buffers)
    buffer.bytes().store_be64(0, u64(number))
    buffer
  })

  for buffer in take in_flight { cache.free(Buffers, buffer) }
}

// Runs one channel's day, and returns a cell of the table for each hour.
fn serve(channel: Channel) -> List<Text> {
  thread = Int(channel)
  with_cache(Buffers, thread, (edit cache) => {
    var cells = List<Text>(), earlier_visits = 0
    for hour in 0..hours {
      for _ in 0..batches_per_hour { handle_batch(edit cache, channel.load(hour)) }

      // A real switch would do this from a timer, perhaps every few milliseconds.
      cache.checkpoint(Buffers)

      stats = Buffers.stats().threads[thread]
      cells.push(
        cell(
          "{stats.capacity}",
          "{stats.depot_visits - earlier_visits}",
          "{stats.idle_bytes / 1024}",
        )
      )
      earlier_visits = stats.depot_visits
    }

    cells
  })
}

fn cell(capacity: Str, visits: Str, idle: Str) -> Text {
  " |{capacity.pad_start(5)}{visits.pad_start(7)}{idle.pad_start(8)}"
}

fn main() {
  with Buffers = Depot<message_size>.new(Settings { threads: Channel.all.size, allowance: 2048 }) {
    columns = cores.map(Channel.all, serve)

    Console.print(
      "    {Channel.all.map(channel => " | {channel.name.pad_end(19)}").join("")}".trim_end()
    )
    Console.print("hour{cell("size", "visits", "idle KB").repeat(columns.size)}")
    for hour in 0..hours {
      Console.print("{"{hour}".pad_start(4)}{columns.map(column => column[hour]).join("")}")
    }

    Console.print("\nThe day took {Buffers.stats().blocks_made} blocks from the heap.")
  }
}
