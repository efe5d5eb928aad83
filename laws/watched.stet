// A real depot, with a separate count of the calls that reach it. Its claims say that the depot's
// own books always agree with that count.
part of proved

// One thread's visits, and whether they've left it waiting. A dry visit counts only in `total`.
data Tally {
  total: Int = 0,
  since_checkpoint: Int = 0,
  since_growth: Int = 0,
  is_waiting: Bool = false,
  // Some thread has made a dry visit since this one's last checkpoint or opening.
  was_any_dry: Bool = false,
}

spec data Count { blocks: Int }

pub type WatchedDepot {
  depot: Depot<block_size>,
  tallies: List<Tally>,
  // What has left the depot for the heap, other than by a trim.
  shed: ProofOnly<Count> = proof_only(Count { blocks: 0 }),
}
  claim @tallies.size == @depot.accounts.size
  claim every thread, tally in @tallies {
    @depot.accounts[thread].visits == tally.total
      and @depot.allowance.shares[thread].visits_since_checkpoint == tally.since_checkpoint
      and @depot.allowance.shares[thread].visits_toward_growth == tally.since_growth
      and @depot.allowance.shares[thread].is_waiting == tally.is_waiting
      and (@depot.accounts[thread].is_open()
        or (tally.since_checkpoint == 0 and not tally.is_waiting))
  }
  claim every thread, tally in @tallies {
    unseen = @depot.dry_visits - @depot.accounts[thread].dry_visits_seen
    unseen >= 0 and if @depot.accounts[thread].is_open() { tally.was_any_dry == (unseen > 0) }
  }

pub fn WatchedDepot.new(settings: Settings) -> WatchedDepot fails BadSettings {
  WatchedDepot { depot: Depot.new(settings), tallies: List.filled(settings.threads, Tally {}) }
}

// The visit took the thread's capacity from `before` to `after`.
fn Tally.after_visit(self, depot: Depot<block_size>, before: Int, after: Int) -> Tally {
  settings = depot.allowance.settings
  has_grown = after > before

  // The doubled capacity fits if `4 * (2 * before) * threads <= limit`, which is where the 8 comes
  // from. This divides, since the product could overflow.
  fits = if depot.meter.limit is some(limit) {
    before <= limit / 8 / settings.threads
  } else {
    true
  }

  has_earned_doubling =
    @since_growth + 1 > settings.visit_threshold and before <= settings.max_capacity / 2 and fits

  Tally {
    ..self,
    total: @total + 1,
    since_checkpoint: @since_checkpoint + 1,
    since_growth: if has_grown { 0 } else { @since_growth + 1 },
    is_waiting: (@is_waiting or has_earned_doubling) and not has_grown,
  }
}

fn Tally.after_checkpoint(self, settings: Settings) -> Tally {
  Tally {
    ..@carried_on(),
    is_waiting: @is_waiting and @since_checkpoint > settings.visit_threshold,
  }
}

// What outlasts a checkpoint, and even the cache.
fn Tally.carried_on(self) -> Tally { Tally { total: @total } }

fn count_shed(edit shed: ProofOnly<Count>, removed: [Magazine<block_size>]) {
  shed = proof_only(Count { blocks: shed.blocks + blocks_in(removed) })
}

// Each operation is passed on unchanged.
WatchedDepot is Buffers {
  fn open(edit self, thread: Int, unit: tasks.UnitId?) -> Cache<block_size> fails CannotOpen {
    cache = @depot.open(thread, unit)
    @tallies[thread] = @tallies[thread].carried_on()
    cache
  }

  fn trade_empty(
    edit self,
    ticket: Ticket,
    edit pair: Pair<block_size>,
    edit memo: Memo,
    is_try: Bool,
  ) -> Int {
    capacity = pair.capacity
    is_dry =
      @depot.meter.limit is some(limit) and @depot.meter.total >= limit and @depot.stock.is_empty()
    new_blocks = @depot.trade_empty(ticket, edit pair, edit memo, is_try)
    if is_dry {
      @tallies = @tallies.map(tally => Tally { ..tally, was_any_dry: true })
      @tallies[ticket.thread].total += 1
    } else {
      @tallies[ticket.thread] = @tallies[ticket.thread].after_visit(@depot, capacity, pair.capacity)
    }

    new_blocks
  }

  fn trade_full(
    edit self,
    ticket: Ticket,
    edit pair: Pair<block_size>,
    edit memo: Memo,
  ) -> List<Magazine<block_size>> {
    capacity = pair.capacity
    removed = @depot.trade_full(ticket, edit pair, edit memo)
    @tallies[ticket.thread] = @tallies[ticket.thread].after_visit(@depot, capacity, pair.capacity)
    count_shed(edit @shed, removed)
    removed
  }

  fn checkpoint(
    edit self,
    ticket: Ticket,
    edit pair: Pair<block_size>,
    edit memo: Memo,
  ) -> List<Magazine<block_size>> {
    removed = @depot.checkpoint(ticket, edit pair, edit memo)
    @tallies[ticket.thread] = @tallies[ticket.thread].after_checkpoint(@depot.allowance.settings)
    count_shed(edit @shed, removed)
    removed
  }

  fn close(
    edit self,
    ticket: Ticket,
    edit pair: Pair<block_size>,
    memo: Memo,
  ) -> List<Magazine<block_size>> {
    removed = @depot.close(ticket, edit pair, memo)
    @tallies[ticket.thread] = @tallies[ticket.thread].carried_on()
    count_shed(edit @shed, removed)
    removed
  }

  fn change_limit(edit self, limit: Limit?) -> List<Magazine<block_size>> {
    removed = @depot.change_limit(limit)
    count_shed(edit @shed, removed)
    removed
  }

  fn change_allowance(edit self, blocks: Int) fails CannotSetAllowance {
    @depot.change_allowance(blocks)
  }

  fn remove_surplus(edit self, keep: Size) -> List<Magazine<block_size>> {
    @depot.remove_surplus(keep)
  }

  fn stats(self) -> Stats { @depot.stats() }
}
