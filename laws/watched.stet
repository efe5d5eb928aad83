// A real depot, with a separate count of the calls that reach it. Its claims say that the depot's
// own books always agree with that count.
part of proved

// One thread's visits, and whether they've left it waiting.
data Tally {
  total: Int = 0,
  since_checkpoint: Int = 0,
  since_growth: Int = 0,
  is_waiting: Bool = false,
}

pub type WatchedDepot { depot: Depot<block_size>, tallies: List<Tally> }
  claim @tallies.size == @depot.usage.size
  claim every thread, tally in @tallies {
    @depot.usage[thread].visits == tally.total
      and @depot.allowance.shares[thread].visits_since_checkpoint == tally.since_checkpoint
      and @depot.allowance.shares[thread].visits_toward_growth == tally.since_growth
      and @depot.allowance.shares[thread].is_waiting == tally.is_waiting
      and (@depot.allowance.shares[thread].is_open
        or (tally.since_checkpoint == 0 and not tally.is_waiting))
  }

pub fn WatchedDepot.new(settings: Settings) -> WatchedDepot fails BadSettings {
  WatchedDepot { depot: Depot.new(settings), tallies: List.filled(settings.threads, Tally {}) }
}

// The visit took the thread's capacity from `before` to `after`.
fn Tally.after_visit(self, settings: Settings, before: Int, after: Int) -> Tally {
  has_grown = after > before
  has_earned_more =
    @since_growth + 1 > settings.visit_threshold and before <= settings.max_capacity / 2
  Tally {
    total: @total + 1,
    since_checkpoint: @since_checkpoint + 1,
    since_growth: if has_grown { 0 } else { @since_growth + 1 },
    is_waiting: (@is_waiting or has_earned_more) and not has_grown,
  }
}

fn Tally.after_checkpoint(self, settings: Settings) -> Tally {
  Tally { total: @total, is_waiting: @is_waiting and @since_checkpoint > settings.visit_threshold }
}

// Each operation is passed on unchanged.
WatchedDepot is Buffers {
  fn open(edit self, thread: Int, unit: tasks.UnitId?) -> Cache<block_size> fails CannotOpen {
    cache = @depot.open(thread, unit)
    @tallies[thread] = Tally { total: @tallies[thread].total }
    cache
  }

  fn trade_empty(edit self, ticket: Ticket, edit pair: Pair<block_size>, is_try: Bool) -> Int {
    capacity = pair.capacity
    is_dry =
      @depot.meter.limit is some(limit) and @depot.meter.total >= limit and @depot.stock.size() == 0
    new_blocks = @depot.trade_empty(ticket, edit pair, is_try)
    edit tally = @tallies[ticket.thread]
    if is_dry {
      tally.total += 1
    } else {
      tally = tally.after_visit(@depot.allowance.settings, capacity, pair.capacity)
    }

    new_blocks
  }

  fn trade_full(
    edit self,
    ticket: Ticket,
    edit pair: Pair<block_size>,
  ) -> List<Magazine<block_size>> {
    capacity = pair.capacity
    excess = @depot.trade_full(ticket, edit pair)
    @tallies[ticket.thread] =
      @tallies[ticket.thread].after_visit(@depot.allowance.settings, capacity, pair.capacity)
    excess
  }

  fn checkpoint(
    edit self,
    ticket: Ticket,
    edit pair: Pair<block_size>,
  ) -> List<Magazine<block_size>> {
    excess = @depot.checkpoint(ticket, edit pair)
    @tallies[ticket.thread] = @tallies[ticket.thread].after_checkpoint(@depot.allowance.settings)
    excess
  }

  fn close(edit self, ticket: Ticket, edit pair: Pair<block_size>) -> List<Magazine<block_size>> {
    excess = @depot.close(ticket, edit pair)
    @tallies[ticket.thread] = Tally { total: @tallies[ticket.thread].total }
    excess
  }

  fn change_limit(edit self, limit: Limit?) -> List<Magazine<block_size>> {
    @depot.change_limit(limit)
  }

  fn remove_surplus(edit self, keep: Size) -> List<Magazine<block_size>> {
    @depot.remove_surplus(keep)
  }

  fn stats(self) -> Stats { @depot.stats() }
}
