// What each thread holds. Its usual calls touch only its own two magazines.
part of magazines

// One thread's magazines. It has to be closed, or its blocks and its capacity would never go back.
// Each call has to be given the depot that opened it.
pub unique type Cache<n> { internal readonly ticket: Ticket, pair: Pair<n>, memo: Memo } must finish

// Opens the cache of the thread that has this number. It starts empty. If a panic loses it, the
// thread stays open for good, so inside a request use `with_cache`.
pub fn Cache.open<n>(depot: port Depot<n>, thread: Int) -> Cache<n> fails CannotOpen {
  Cache.open_in(depot, thread, unit: none)
}

internal fn Cache.open_in<n>(depot: port Depot<n>, thread: Int, unit: tasks.UnitId?) -> Cache<n>
    fails CannotOpen {
  var cache = depot.open(thread, unit)
  cache.pair.reserve()
  cache
}

// Returns a block, even if that takes the depot over its limit. It visits the depot only if both
// magazines are empty.
pub inline fn Cache.allocate<n>(edit self, depot: port Depot<n>) -> Block<n> {
  claim Cache.refill.calls.size == Int(old @is_empty()) and Cache.make_space never called
  claim if not old @is_empty() { identical(old @blocks(), @blocks() + [result]) }

  // It leaves space, so a free that follows needs no visit.
  claim not @is_full()

  @pair.pop() else @refill_and_pop(depot)
}

// Like `allocate`, but returns none if the depot has no block, and its limit allows no new one. It
// also does, with no visit, if the thread holds blocks but no more than the total was over the
// limit at its latest visit, checkpoint or opening.
pub inline fn Cache.try_allocate<n>(edit self, depot: port Depot<n>) -> Block<n>? {
  claim Cache.refill.calls.size == Int(old @is_empty()) and Cache.make_space never called
  claim if not old @is_empty() {
    if (old @blocks()).size > old @noted_excess() {
      result is some(block) and identical(old @blocks(), @blocks() + [block])
    } else {
      result is none and identical(old @blocks(), @blocks())
    }
  }

  // If it gets a block it leaves space, so a free that follows needs no visit.
  claim result is none or not @is_full()

  // The first test saves the usual try from counting its blocks.
  if @memo.excess > 0 and 0 < @pair.size() <= @memo.excess {
    @memo.refusals += 1
    return none
  }

  @pair.pop() else @try_refill_and_pop(depot)
}

// Takes back a block, which any thread may have allocated. It visits the depot only if both
// magazines are full.
pub inline fn Cache.free<n>(edit self, depot: port Depot<n>, take block: Block<n>) {
  claim Cache.make_space.calls.size == Int(old @is_full()) and Cache.refill never called
  claim if not old @is_full() { identical(@blocks(), old @blocks() + [block]) }

  // It leaves that block on top, so an allocation that follows needs no visit.
  claim @blocks().last() is some(newest) and identical(newest, block)

  if @pair.can_push() { @pair.push(block) } else { @make_space_and_push(depot, block) }
}

// Tries for a block, lends its bytes to `work`, and frees it whether `work` returns or fails.
// `work` can use the cache meanwhile. If the try is refused, `work` isn't run, and this returns
// none.
pub inline fn Cache.try_with_block<n, R: Owned, E>(
  edit self,
  depot: port Depot<n>,
  work: fn(edit Cache<n>, edit [u8; n]) -> R fails E,
) -> R? fails E {
  claim Cache.try_allocate.calls.size == 1 except [work]
  claim Cache.free.calls.size == Int(fails or result is not none) except [work]
  claim (succeeds and result is none) == (Cache<n>.try_allocate returned none) except [work]

  var block = try @try_allocate(depot)

  // Given the Block itself, `work` could replace it with another, and so drop it.
  outcome = work(edit self, edit block.bytes()) catch e {
    @free(depot, block)
    fail e
  }

  @free(depot, block)
  some(outcome)
}

// Ends this thread's period for counting visits, and halves its magazines if it was quiet, has to
// give way to a much smaller thread, or doesn't fit the limit. If the depot is over its limit, or
// has had a dry visit in this period, the thread hands in all but `min_capacity` of its blocks. It
// then notes how far the total is over the limit, for its tries. Call it at a regular interval,
// even when there's no work. It takes the lock, but doesn't count as a visit.
pub simd fn Cache.checkpoint<n>(edit self, depot: port Depot<n>) {
  _ = depot.checkpoint(@ticket, edit @pair, edit @memo)
  @pair.reserve()
}

// How many blocks each of the two magazines can hold.
pub fn Cache.capacity<n>(self) -> Int { @pair.capacity }

// The memory in this thread's magazines right now. It takes no lock.
pub fn Cache.idle_bytes<n>(self) -> Int {
  claim result == n * @blocks().size

  @pair.size() * n
}

// Gives the cache's blocks and capacity back. Blocks that are still live can be freed to any cache.
pub fn Cache.close<n>(take self, depot: port Depot<n>) {
  Cache { ticket, pair, memo } = take self
  var magazines = pair
  _ = depot.close(ticket, edit magazines, memo)
}

// Opens a thread's cache for the length of `work`, and closes it even if `work` fails. If a
// panic or a limit stops `work`, the thread's next open takes back its number and its capacity, and
// writes off the blocks that it had got from the depot and not given back.
pub fn with_cache<n, R: Owned, E>(
  depot: port Depot<n>,
  thread: Int,
  work: fn(edit Cache<n>) -> R fails E,
) -> R fails CannotOpen | E uses tasks {
  var cache = Cache.open_in(depot, thread, tasks.current_unit())
  outcome = work(edit cache) catch e {
    cache.close(depot)
    fail e
  }

  cache.close(depot)
  outcome
}

// These three and `checkpoint` are `simd` only because that keeps them from being inlined. In a
// caller's loop they'd take the registers that the usual calls need.
simd fn Cache.refill_and_pop<n>(edit self, depot: port Depot<n>) -> Block<n> {
  @load_magazine(depot, is_try: false)
  @pair.pop() else panic("the loaded magazine has a block")
}

simd fn Cache.try_refill_and_pop<n>(edit self, depot: port Depot<n>) -> Block<n>? {
  @load_magazine(depot, is_try: true)
  @pair.pop()
}

simd fn Cache.make_space_and_push<n>(edit self, depot: port Depot<n>, take block: Block<n>) {
  if @pair.is_full() { @make_space(depot) }

  // If the magazines have just grown, the loaded one has space again.
  if not @pair.can_push() { @pair.swap() }
  @pair.push(block)
}

inline fn Cache.load_magazine<n>(edit self, depot: port Depot<n>, is_try: Bool) {
  if @pair.is_empty() { @refill(depot, is_try) } else { @pair.swap() }

  @pair.prefetch_next()
}

// These two are the visits. A claim can't name the calls of a port that's a parameter, so those
// that are for any block size name these. proved.stet shows that nothing else takes the lock.
inline fn Cache.refill<n>(edit self, depot: port Depot<n>, is_try: Bool) {
  new_blocks = depot.trade_empty(@ticket, edit @pair, edit @memo, is_try)
  @pair.reserve()
  @pair.top_up(new_blocks)
}

inline fn Cache.make_space<n>(edit self, depot: port Depot<n>) {
  _ = depot.trade_full(@ticket, edit @pair, edit @memo)
  @pair.reserve()
}

// The free blocks that this thread holds, with the newest last.
internal spec fn Cache.blocks<n>(self) -> [Block<n>] { @pair.blocks() }

internal spec fn Cache.noted_excess<n>(self) -> Int { @memo.excess }

internal spec fn Cache.refusals<n>(self) -> Int { @memo.refusals }

internal spec fn Cache.is_empty<n>(self) -> Bool { @blocks().is_empty() }

internal spec fn Cache.is_full<n>(self) -> Bool { @blocks().size == 2 * @capacity() }
