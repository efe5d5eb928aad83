// The depot's books for one thread, apart from its share of the allowance. Only `open`, `record`
// and `close` change them.
import tasks

pub type CannotOpen = no_such_thread | already_open

pub CannotOpen is Shown {
  fn text(self) -> Text {
    match self {
      :no_such_thread => "a thread's number must be from 0 to one less than the depot's threads"
      :already_open => "that thread already has a cache open"
    }
  }
}

// What a cache shows to its depot.
internal data Ticket {
  thread: Size,
  // Nothing waits on this. A package has no globals to count with, and a Notify is a value that it
  // can make which equals no other. So no two caches get the same key, even from different depots.
  key: tasks.Notify,
  // The request, or other unit of work, that the cache won't outlive. A cache that a program keeps
  // for itself has none, since it may be passed from one to the next.
  unit: tasks.UnitId?,
}

internal fn Ticket.is_abandoned(self) -> Bool {
  claim if @unit is none { not result }

  @unit is some(unit) and unit.has_ended()
}

// What brought an open cache to the depot. An allocation takes its block, and a free adds its
// block, only after the lock is released, so the books allow for that `last_change` beforehand.
internal table Errand | is_visit: Bool | last_change: Int {
  allocation          | true           | -1
  refused_try         | true           | 0
  free                | true           | 1
  checkpoint          | false          | 0
}

internal type Account {
  // These two carry on from one of the thread's caches to the next.
  internal readonly visits: Int,
  internal readonly refusals: Int,
  // The rest are about its open cache. It has a ticket just while it has one.
  internal readonly ticket: Ticket?,
  // What the cache held just after its latest visit or checkpoint.
  internal readonly idle_blocks: Int,
  // What it has got at visits, less what it has given up at visits and checkpoints.
  internal readonly blocks_out: Int,
  // All threads' dry visits, as of its last checkpoint or opening. Comparing counts saves a dry
  // visit from having to mark every thread.
  internal readonly dry_visits_seen: Int,
}

internal fn Account.new() -> Account {
  Account {
    visits: 0,
    refusals: 0,
    ticket: none,
    idle_blocks: 0,
    blocks_out: 0,
    dry_visits_seen: 0,
  }
}

internal fn Account.is_open(self) -> Bool { @ticket is not none }

internal fn Account.open(edit self, ticket: Ticket, dry_visits: Int) {
  self = Account {
    visits: @visits,
    refusals: @refusals,
    ticket,
    idle_blocks: 0,
    blocks_out: 0,
    dry_visits_seen: dry_visits,
  }
}

// Records a visit or a checkpoint. The cache came with `brought` blocks, and leaves with `kept`,
// counting any that it's about to make.
internal fn Account.record(
  edit self,
  errand: Errand,
  brought: Int,
  kept: Int,
  refusals: Int,
  dry_visits: Int,
) {
  if errand.is_visit { @visits += 1 }
  @refusals = refusals
  @idle_blocks = kept + errand.last_change
  @blocks_out += kept - brought
  if errand is :checkpoint { @dry_visits_seen = dry_visits }
}

internal fn Account.close(edit self, refusals: Int) {
  self = Account {
    visits: @visits,
    refusals,
    ticket: none,
    idle_blocks: 0,
    blocks_out: 0,
    dry_visits_seen: 0,
  }
}
