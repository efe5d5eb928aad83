// What the threads share. A program makes a `locked port` from a Depot, so each method here runs
// with the lock held. Its tests and claims can name even the internal methods, as the port's
// operations, so renaming one can stop it from building.
part of magazines

pub port type Depot<n> {
  internal readonly allowance: Allowance,
  internal readonly stock: Stock<n>,
  // One for each thread, in the order of their numbers.
  internal readonly accounts: List<Account>,
  internal readonly blocks_made: Int = 0,
  internal readonly meter: Meter,
  internal readonly dry_visits: Int = 0,
}
  claim @accounts.size == @allowance.shares.size

  // While the total is over the limit, no block is idle here.
  claim if @meter.limit is some(limit) and @meter.total > limit { @stock.count() == 0 }
  claim @meter.total + @meter.written_off <= @blocks_made
  claim @dry_visits >= 0

// Returns a depot for blocks of n bytes. It starts with none, and they're made as they're needed.
pub fn Depot.new<n>(settings: Settings) -> Depot<n> fails BadSettings {
  Depot {
    allowance: Allowance.new(settings),
    stock: Stock.new(),
    accounts: List.filled(settings.threads, Account.new()),
    meter: Meter.new(),
  }
}

// Any thread may ask, whether or not it has a cache. It takes the lock, but doesn't count as a
// visit.
pub fn Depot.stats<n>(self) -> Stats {
  claim result.depot_idle_bytes == n * @stock.count()
  claim result.granted == result.threads.sum(thread => 2 * thread.capacity)
  claim result.threads.size == @accounts.size
  claim every thread, stats in result.threads {
    stats.idle_bytes == n * @accounts[thread].idle_blocks
  }

  Stats {
    threads: List.filled_by(@accounts.size, thread => ThreadStats {
      is_open: @accounts[thread].is_open(),
      capacity: @allowance.shares[thread].capacity,
      depot_visits: @accounts[thread].visits,
      refusals: @accounts[thread].refusals,
      idle_bytes: @accounts[thread].idle_blocks * n,
    }),
    allowance: @allowance.settings.allowance,
    granted: @allowance.granted,
    depot_idle_bytes: @stock.size() * n,
    blocks_made: @blocks_made,
    limit: @meter.limit,
    total: @meter.total,
    peak: @meter.peak,
    written_off: @meter.written_off,
  }
}

// Gives the depot's idle blocks back to the system's heap, apart from `keep` of them, and returns
// how many went. Without this, the depot keeps all that its largest surge needed.
pub fn trim<n>(depot: port Depot<n>, keep: Size) -> ignorable Int {
  // They're dropped here, where that doesn't hold up other threads.
  depot.remove_surplus(keep).sum(magazine => magazine.size)
}

// The locked part of a trim. It takes out all but `keep` of the idle blocks, whatever the limit is.
internal fn Depot.remove_surplus<n>(edit self, keep: Size) -> List<Magazine<n>> {
  claim @stock.count() == min(keep, old @stock.count())
  claim @stock.count() + blocks_in(result) == old @stock.count()
  claim every block: Block<n> {
    @stock.copies(block) + copies_in(result, block) == old @stock.copies(block)
  }

  count = max(@stock.size() - keep, 0)
  @meter.remove(count)
  @stock.remove_magazines(count)
}

// Limits the depot's total to a number of blocks, or lifts the limit if it's given none. Any thread
// may call it, whether or not it has a cache. It takes the lock, but doesn't count as a visit, and
// resizes no magazine. Each thread learns of it at its next visit or checkpoint. A limit below
// `4 * min_capacity * threads` is allowed, but idle blocks can then keep every try refused.
pub fn set_limit<n>(depot: port Depot<n>, limit: Limit?) { _ = depot.change_limit(limit) }

internal fn Depot.change_limit<n>(edit self, limit: Limit?) -> List<Magazine<n>> {
  @meter.limit = limit
  shed_to_limit(edit @stock, edit @meter)
}

// Sets how many blocks all threads' magazines can hold together. It fails, and changes nothing, if
// that's too small for a new depot, or less than is granted now. Any thread may call it, whether or
// not it has a cache. It takes the lock, but doesn't count as a visit, and resizes no magazine.
pub fn set_allowance<n>(depot: port Depot<n>, blocks: Int) fails CannotSetAllowance {
  depot.change_allowance(blocks)
}

internal fn Depot.change_allowance<n>(edit self, blocks: Int) fails CannotSetAllowance {
  claim identical(self, Depot { ..old self, allowance: @allowance })

  @allowance.set(blocks)
}

// Takes out idle blocks until the total is at the limit, or there are none left. Each call that
// lowers the limit or adds to the stock returns these, so that they're dropped outside the lock.
fn shed_to_limit<n>(edit stock: Stock<n>, edit meter: Meter) -> List<Magazine<n>> {
  if meter.excess() == 0 { return [] }
  removed = stock.remove_magazines(meter.excess())
  meter.remove(removed.sum(magazine => magazine.size))
  removed
}

internal fn Depot.open<n>(edit self, thread: Int, unit: tasks.UnitId?) -> Cache<n> fails CannotOpen
    uses tasks {
  spec was_open = old @accounts.get(thread) is some(before) and before.is_open()

  // Nothing that other threads have done can keep one from opening.
  claim succeeds
    == (0 <= thread < @accounts.size and (not was_open or Ticket.is_abandoned returned true))
  claim if succeeds { result.is_empty() and @has_granted(thread, result.pair) }
  claim if succeeds { @accounts[thread].is_open() }
  claim if fails { identical(self, old self) }
  claim if not was_open { identical(@allowance, old @allowance) }

  books = @accounts.get(thread) else fail :no_such_thread
  if books.ticket is some(earlier) {
    if not earlier.is_abandoned() { fail :already_open }

    // The stopped work's blocks have already gone back to the heap.
    @meter.write_off(books.blocks_out)
    @release(thread, books.refusals)
  }

  pair = Pair<n>.new(@allowance.shares[thread].capacity)
  ticket = Ticket { thread, key: tasks.Notify.new(), unit }
  @accounts[thread].open(ticket, @dry_visits)
  Cache {
    ticket,
    pair,
    memo: Memo { excess: @meter.excess(), refusals: @accounts[thread].refusals },
  }
}

// A visit by a thread whose magazines are both empty. Returns how many new blocks it has booked.
// The thread makes those itself, after it has let go of the lock.
internal fn Depot.trade_empty<n>(
  edit self,
  ticket: Ticket,
  edit pair: Pair<n>,
  edit memo: Memo,
  is_try: Bool,
) -> Int {
  require pair.is_empty()

  claim @has_same_blocks(pair, old self, old pair, apart_from: [])
  claim @has_granted(ticket.thread, pair)
  claim if not old @is_dry() { @has_counted_visit(old self, ticket.thread) }
  claim @has_settled(old self, ticket.thread, memo, got: pair.size() + result)
  claim @accounts[ticket.thread].idle_blocks == max(pair.size() + result - 1, 0)
  claim memo.refusals == old memo.refusals + Int(is_try and old @is_dry())

  // New blocks are made only when the depot has run out, and only to fill one magazine.
  claim @blocks_made == old @blocks_made or @stock.count() == 0
  claim @blocks_made == old @blocks_made + result and pair.size() + result <= pair.capacity
  claim pair.size() + result == pair.capacity or @meter.has_reached_limit()

  // The thread gets a block, unless it's trying at a dry visit.
  claim result >= 0 and (pair.can_pop() or result > 0) == not (is_try and old @is_dry())

  thread = @holder_of(ticket, pair)
  if @is_dry() { return @visit_dry(thread, edit memo, is_try) }

  pair.trade_empty(edit @stock, @allowance.visit(thread, @meter.limit))
  new_blocks = @meter.allowed(pair.capacity - pair.size())
  @book_new_blocks(new_blocks)
  @settle(thread, :allocation, brought: 0, kept: pair.size() + new_blocks, edit memo)
  new_blocks
}

// Refuses a try, or books one block for an ordinary allocation, and returns how many it has booked.
// Larger magazines wouldn't have helped, so the allowance isn't told of this visit.
fn Depot.visit_dry<n>(edit self, thread: Size, edit memo: Memo, is_try: Bool) -> Int {
  proved require @is_dry()

  @dry_visits += 1
  if is_try {
    memo.refusals += 1
    @settle(thread, :refused_try, brought: 0, kept: 0, edit memo)
    return 0
  }

  @book_new_blocks(1)
  @settle(thread, :allocation, brought: 0, kept: 1, edit memo)
  1
}

fn Depot.book_new_blocks<n>(edit self, count: Int) {
  proved require count == 0 or (count > 0 and @stock.count() == 0)

  @blocks_made += count
  @meter.add(count)
}

// It has no block to give, and the limit allows no new one.
fn Depot.is_dry<n>(self) -> Bool { @meter.has_reached_limit() and @stock.is_empty() }

// A visit by a thread whose magazines are both full.
internal fn Depot.trade_full<n>(
  edit self,
  ticket: Ticket,
  edit pair: Pair<n>,
  edit memo: Memo,
) -> List<Magazine<n>> {
  claim @has_same_blocks(pair, old self, old pair, apart_from: result)
  claim @has_granted(ticket.thread, pair) and @has_counted_visit(old self, ticket.thread)
  claim @has_settled(old self, ticket.thread, memo, got: pair.size() - (old pair).size())
  claim @accounts[ticket.thread].idle_blocks == pair.size() + 1
  claim not pair.is_full()

  thread = @holder_of(ticket, pair)
  brought = pair.size()
  pair.trade_full(edit @stock, @allowance.visit(thread, @meter.limit))
  removed = shed_to_limit(edit @stock, edit @meter)
  @settle(thread, :free, brought, kept: pair.size(), edit memo)
  removed
}

// A halved thread's capacity and the blocks that filled it come back in one step, so another thread
// can't be granted that capacity while it's still in use.
internal fn Depot.checkpoint<n>(
  edit self,
  ticket: Ticket,
  edit pair: Pair<n>,
  edit memo: Memo,
) -> List<Magazine<n>> {
  claim @has_same_blocks(pair, old self, old pair, apart_from: result)
  claim @has_granted(ticket.thread, pair)

  // It reaches the allowance just once, and isn't a visit.
  claim Allowance.checkpoint.calls.size == 1 and Allowance.visit never called

  // It takes away neither the last block nor the last of the space.
  claim if not (old pair).is_empty() { not pair.is_empty() }
  claim if not (old pair).is_full() { not pair.is_full() }

  thread = @holder_of(ticket, pair)
  brought = pair.size()
  capacity = @allowance.checkpoint(thread, @meter.limit)
  if @must_hand_in(thread) {
    pair.keep_newest(edit @stock, capacity, keep: @allowance.settings.min_capacity)
  } else if capacity < pair.capacity {
    pair.keep_newest(edit @stock, capacity, keep: capacity)
  }

  removed = shed_to_limit(edit @stock, edit @meter)
  @settle(thread, :checkpoint, brought, kept: pair.size(), edit memo)
  removed
}

// Brings the thread's account and its memo up to date. Every visit and checkpoint ends with this,
// once the total has stopped moving.
fn Depot.settle<n>(
  edit self,
  thread: Size,
  errand: Errand,
  brought: Int,
  kept: Int,
  edit memo: Memo,
) {
  @accounts[thread].record(errand, brought, kept, memo.refusals, @dry_visits)
  memo.excess = @meter.excess()
}

// Blocks are scarce, so the thread mustn't keep more than it needs in order to alternate.
fn Depot.must_hand_in<n>(self, thread: Size) -> Bool {
  @meter.excess() > 0 or @dry_visits > @accounts[thread].dry_visits_seen
}

internal fn Depot.close<n>(
  edit self,
  ticket: Ticket,
  edit pair: Pair<n>,
  memo: Memo,
) -> List<Magazine<n>> {
  claim @has_same_blocks(pair, old self, old pair, apart_from: result) and pair.is_empty()

  thread = @holder_of(ticket, pair)
  @release(thread, memo.refusals)
  pair.unload(edit @stock)
  shed_to_limit(edit @stock, edit @meter)
}

// Frees the thread's number, and all but its smallest share. `refusals` is the latest count that's
// known, which for stopped work is the one in its account.
fn Depot.release<n>(edit self, thread: Size, refusals: Int) {
  @allowance.close(thread)
  @accounts[thread].close(refusals)
}

// Returns the thread that this depot gave the ticket to. Two depots of one block size have the same
// type, so a caller can mix them up.
//
// The ticket alone catches that. Comparing the capacities is for the proofs: each of the depot's
// methods is proved for any ticket with any pair, and nothing else says that they're one cache's.
fn Depot.holder_of<n>(self, ticket: Ticket, pair: Pair<n>) -> Size {
  is_ours = @accounts.get(ticket.thread) is some(books)
    and books.ticket == ticket
    and @allowance.shares[ticket.thread].capacity == pair.capacity
  if not is_ours {
    panic("a cache was used with a depot other than the one that opened it")
  }

  ticket.thread
}

spec fn Depot.free_blocks<n>(self, pair: Pair<n>) -> Int { @stock.count() + pair.size() }

// The stock and the magazines have just the blocks that they had between them before, apart from
// those that were taken out for the heap.
spec fn Depot.has_same_blocks<n>(
  self,
  pair: Pair<n>,
  earlier: Depot<n>,
  earlier_pair: Pair<n>,
  apart_from: [Magazine<n>],
) -> Bool {
  @free_blocks(pair) + blocks_in(apart_from) == earlier.free_blocks(earlier_pair)
    and every block: Block<n> {
      @stock.copies(block) + pair.copies(block) + copies_in(apart_from, block)
        == earlier.stock.copies(block) + earlier_pair.copies(block)
    }
}

// Both the statistics and the allowance have counted just one more visit by this thread.
spec fn Depot.has_counted_visit<n>(self, earlier: Depot<n>, thread: Int) -> Bool {
  0 <= thread < @accounts.size
    and @accounts.size == earlier.accounts.size
    and @accounts[thread].visits == earlier.accounts[thread].visits + 1
    and @allowance.shares[thread].visits_since_checkpoint
      == earlier.allowance.shares[thread].visits_since_checkpoint + 1
}

// After a visit at which the thread got this many blocks, its account and its memo are up to date,
// and no other account has changed.
spec fn Depot.has_settled<n>(self, earlier: Depot<n>, thread: Int, memo: Memo, got: Int) -> Bool {
  0 <= thread < @accounts.size
    and @accounts.size == earlier.accounts.size
    and @accounts[thread].ticket == earlier.accounts[thread].ticket
    and @accounts[thread].visits == earlier.accounts[thread].visits + 1
    and @accounts[thread].blocks_out == earlier.accounts[thread].blocks_out + got
    and @accounts[thread].refusals == memo.refusals
    and memo.excess == @meter.excess()
    and every other, books in @accounts {
      other == thread or identical(books, earlier.accounts[other])
    }
}

// The magazines have the capacity that's on the books, and hold no more than that.
spec fn Depot.has_granted<n>(self, thread: Int, pair: Pair<n>) -> Bool {
  0 <= thread < @allowance.shares.size
    and pair.capacity == @allowance.shares[thread].capacity
    and pair.size() <= 2 * pair.capacity
}
