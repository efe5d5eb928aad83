// How a limit keeps magazines small enough that they can't hoard the blocks that it allows.
import magazines { Depot, Settings, set_limit, with_cache }

locked port Buffers = Depot<512>

const usual = Settings { threads: 2, allowance: 4096 }

test "with one payment in flight between two threads, none is declined"
    with Buffers = Depot<512>.new(usual) {
  set_limit(Buffers, 1000)
  with_cache(Buffers, 0, (edit reader) => with_cache(Buffers, 1, (edit writer) => {
    for message in 1..=1_000_000 {
      if take reader.try_allocate(Buffers) is some(payment) { writer.free(Buffers, payment) }
      if message % 10_000 == 0 {
        reader.checkpoint(Buffers)
        writer.checkpoint(Buffers)
      }
    }

    expect Buffers.stats().threads[0].refusals == 0
    expect reader.capacity() == 64 and writer.capacity() == 64 and Buffers.stats().peak == 184
  }))
}
