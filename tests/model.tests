// Compares the package with a model that only counts, and follows every block by a number in it.
// It does that at the block sizes whose laws only slow/sizes.sh proves, as well as at 8 bytes.
import magazines { Block, Cache, CannotSetAllowance, Depot, Limit, Settings, Stats, ThreadStats }
import random
import ./helpers { allocate, open, open_all }

// A port is made for one size.
locked port Buffers = Depot<8>
locked port Tokens = Depot<0>
locked port Flags = Depot<1>
locked port Pages = Depot<4096>

const threads = 3

type Thread = Int where 0 <= it < threads
type Count = Int where 1 <= it <= 40
type Small = Int where 0 <= it <= 8
type LowLimit = Int where 0 <= it <= 200
type LowAllowance = Int where -1 <= it <= 130

type Step =
  | allocate(Thread, Count)
  | try_allocate(Thread, Count)
  | free(Thread, Count)
  | checkpoint(Thread)
  | reopen(Thread)
  | trim(Small)
  | set_limit(LowLimit?)
  | set_allowance(LowAllowance)

data ModelThread {
  capacity: Int,
  idle: Int = 0,
  reported_idle: Int = 0,
  // The dry visits aren't among these.
  visits: Int = 0,
  dry_visits: Int = 0,
  refusals: Int = 0,
  reported_refusals: Int = 0,
  noted_excess: Int = 0,
  visits_at_checkpoint: Int = 0,
  visits_at_growth: Int = 0,
  is_waiting: Bool = false,
  was_any_dry: Bool = false,
}

data Model {
  settings: Settings,
  threads: List<ModelThread>,
  in_depot: Int = 0,
  made: Int = 0,
  limit: Limit? = none,
  total: Int = 0,
  peak: Int = 0,
  // The blocks that went back to the heap because the total was over the limit.
  shed: Int = 0,
}

fn Model.granted(self) -> Int { @threads.sum(thread => 2 * thread.capacity) }

fn Model.has_room(self, thread: ModelThread) -> Bool {
  ahead = @threads.filter(other => other.is_waiting and other.capacity < thread.capacity)
  @granted() + (ahead + [thread]).sum(other => 2 * other.capacity) <= @settings.allowance
}

fn Model.fits(self, capacity: Int) -> Bool {
  if @limit is some(limit) { 4 * capacity * threads <= limit } else { true }
}

fn Model.visit(edit self, number: Thread) {
  has_room = @has_room(@threads[number])
  larger = 2 * @threads[number].capacity
  is_allowed = larger <= @settings.max_capacity and @fits(larger)
  edit thread = @threads[number]
  thread.visits += 1
  recent = thread.visits - max(thread.visits_at_checkpoint, thread.visits_at_growth)
  if recent <= @settings.visit_threshold or not is_allowed { return }
  thread.is_waiting = not has_room
  if has_room {
    thread.capacity = larger
    thread.visits_at_growth = thread.visits
  }
}

fn Model.make_block(edit self, number: Thread) {
  @threads[number].idle += 1
  @made += 1
  @total += 1
  if @total > @peak { @peak = @total }
}

fn Model.return_to_heap(edit self) {
  @in_depot -= 1
  if @total > 0 { @total -= 1 }
}

fn Model.is_over(self) -> Bool { @limit is some(limit) and @total > limit }

fn Model.can_make(self) -> Bool {
  if @limit is some(limit) { @total + 1 <= limit } else { true }
}

fn Model.return_excess(edit self) {
  while @is_over() and @in_depot > 0 {
    @return_to_heap()
    @shed += 1
  }
}

fn Model.is_dry(self) -> Bool { @in_depot == 0 and not @can_make() }

fn Model.dry_visit(edit self, number: Thread) {
  @threads[number].dry_visits += 1
  for edit thread in @threads { thread.was_any_dry = true }
}

fn Model.refill(edit self, number: Thread) {
  if @is_dry() {
    @dry_visit(number)
    @make_block(number)
    return
  }

  @visit(number)
  for _ in 0..@threads[number].capacity {
    if @in_depot > 0 {
      @in_depot -= 1
      @threads[number].idle += 1
    } else if @can_make() {
      @make_block(number)
    }
  }
}

fn Model.allocate(edit self, number: Thread) {
  must_visit = @threads[number].idle == 0
  if must_visit { @refill(number) }
  @threads[number].idle -= 1
  if must_visit { @leave_depot(number) }
}

// Returns false if it's refused.
fn Model.try_allocate(edit self, number: Thread) -> Bool {
  idle = @threads[number].idle
  if idle > @threads[number].noted_excess or (idle == 0 and not @is_dry()) {
    @allocate(number)
    return true
  }

  @threads[number].refusals += 1
  if idle == 0 {
    @dry_visit(number)
    @leave_depot(number)
  }

  false
}

fn Model.free(edit self, number: Thread) {
  capacity = @threads[number].capacity
  must_visit = @threads[number].idle == 2 * capacity
  @threads[number].idle += 1
  if must_visit {
    @visit(number)
    @give_back(number, keep: capacity + 1)
  }
}

fn Model.checkpoint(edit self, number: Thread) {
  hands_in = @is_over() or @threads[number].was_any_dry
  stuck = @threads.filter(other => other.is_waiting and not @has_room(other))
  fits = @fits(@threads[number].capacity)
  edit thread = @threads[number]
  recent = thread.visits - thread.visits_at_checkpoint
  is_quiet = 4 * recent <= @settings.visit_threshold
  if recent <= @settings.visit_threshold { thread.is_waiting = false }
  thread.visits_at_checkpoint = thread.visits
  gives_way = stuck.any(other => 4 * other.capacity <= thread.capacity)
  shrinks = gives_way or ((is_quiet or not fits) and thread.capacity > @settings.min_capacity)
  if shrinks { thread.capacity /= 2 }
  keep = if shrinks { min(thread.idle, thread.capacity) } else { thread.idle }
  thread.was_any_dry = false
  @give_back(number, if hands_in { min(keep, @settings.min_capacity) } else { keep })
}

fn Model.reopen(edit self, number: Thread) {
  @give_back(number, keep: 0)
  edit thread = @threads[number]
  thread.capacity = @settings.min_capacity
  thread.is_waiting = false
  thread.was_any_dry = false
  thread.visits_at_checkpoint = thread.visits
}

// Returns the reason if it's refused.
fn Model.set_allowance(edit self, blocks: Int) -> CannotSetAllowance? {
  if blocks < 2 * @settings.min_capacity * threads { return :too_small }
  if blocks < @granted() { return :below_granted(@granted()) }
  @settings.allowance = blocks
  none
}

fn Model.give_back(edit self, number: Thread, keep: Int) {
  edit thread = @threads[number]
  @in_depot += thread.idle - keep
  thread.idle = keep
  @return_excess()
  @leave_depot(number)
}

// The end of a visit, a checkpoint or a reopening.
fn Model.leave_depot(edit self, number: Thread) {
  excess = if @limit is some(limit) { max(@total - limit, 0) } else { 0 }
  edit thread = @threads[number]
  thread.reported_idle = thread.idle
  thread.reported_refusals = thread.refusals
  thread.noted_excess = excess
}

fn Model.stats(self, block_size: Int) -> Stats {
  Stats {
    threads: @threads.map(thread => ThreadStats {
      is_open: true,
      capacity: thread.capacity,
      depot_visits: thread.visits + thread.dry_visits,
      refusals: thread.reported_refusals,
      idle_bytes: block_size * thread.reported_idle,
    }),
    allowance: @settings.allowance,
    granted: @granted(),
    depot_idle_bytes: block_size * @in_depot,
    blocks_made: @made,
    limit: @limit,
    total: @total,
    peak: @peak,
  }
}

// The live blocks. Each gets a serial number at both ends when it's first seen, which it keeps
// while it's free. A block of one byte has to share its number with others, and one of none has no
// number.
type Ledger<n> {
  live: List<Block<n>> = [],
  // How many freed blocks have each content, including those that went back to the heap.
  freed: Map<List<u8>, Int> = Map(),
  serials: Int = 0,
}

// Returns false unless the block is all zeros, or just as it was when it was last freed.
fn Ledger.add<n>(edit self, take block: Block<n>) -> Bool {
  if block.bytes() == [u8(0); n] {
    @serials += 1
    var rest = @serials
    for at in 0..min(n, 8) {
      digit = u8(1 + rest % 255)
      block.bytes()[at] = digit
      if n >= 16 { block.bytes()[n - 1 - at] = digit }
      rest /= 255
    }
  } else {
    edit count = @freed.get(block.bytes()) else return false
    if count == 0 { return false }
    count -= 1
  }

  @live.push(block)
  true
}

fn Ledger.remove<n>(edit self) -> Block<n>? {
  block = try @live.pop()
  @freed.increment(block.bytes())
  block
}

fn refusal_of<n>(depot: port Depot<n>, blocks: Int) -> CannotSetAllowance? {
  magazines.set_allowance(depot, blocks) catch reason { return reason }
  none
}

// Takes the steps with blocks of each size.
fn follow(settings: Settings, steps: [Step]) {
  with Buffers = Depot<8>.new(settings) { follow_on(Buffers, settings, steps) }
  with Tokens = Depot<0>.new(settings) { follow_on(Tokens, settings, steps) }
  with Flags = Depot<1>.new(settings) { follow_on(Flags, settings, steps) }
  with Pages = Depot<4096>.new(settings) { follow_on(Pages, settings, steps) }
}

fn follow_on<n>(depot: port Depot<n>, settings: Settings, steps: [Step]) {
  var model = Model {
    settings,
    threads: List.filled(threads, ModelThread { capacity: settings.min_capacity }),
  }

  var ledger = Ledger<n> {}, trimmed = 0
  var caches = open_all(depot, threads)
  for step in steps {
    match step {
      :allocate(thread, count) => for _ in 0..count {
        expect ledger.add(caches[thread].allocate(depot))
        model.allocate(thread)
      }
      :try_allocate(thread, count) => for _ in 0..count {
        tried = caches[thread].try_allocate(depot)
        expect (tried is not none) == model.try_allocate(thread)
        if take tried is some(block) { expect ledger.add(block) }
      }
      :free(thread, count) => for _ in 0..count {
        caches[thread].free(depot, ledger.remove() else break)
        model.free(thread)
      }
      :checkpoint(thread) => {
        caches[thread].checkpoint(depot)
        model.checkpoint(thread)
      }
      :reopen(thread) => {
        caches.remove(thread).close(depot)
        caches.insert(thread, open(depot, thread))
        model.reopen(thread)
      }
      :trim(keep) => {
        trimmed += magazines.trim(depot, keep)
        while model.in_depot > keep { model.return_to_heap() }
      }
      :set_limit(limit) => {
        magazines.set_limit(depot, limit)
        model.limit = limit
        model.return_excess()
      }
      :set_allowance(blocks) => expect refusal_of(depot, blocks) == model.set_allowance(blocks)
    }

    stats = depot.stats()
    expect stats == model.stats(n)

    // These are the rules themselves, in case the model shares a mistake with the code.
    var idle_bytes = stats.depot_idle_bytes, capacity = 0
    for thread, cache in caches {
      expect cache.idle_bytes() == n * model.threads[thread].idle
      expect cache.idle_bytes() <= n * 2 * cache.capacity()
      idle_bytes += cache.idle_bytes()
      capacity += 2 * cache.capacity()
    }

    expect capacity <= stats.allowance
    expect n * (ledger.live.size + trimmed + model.shed) + idle_bytes == n * stats.blocks_made
    expect n * ledger.live.size + idle_bytes == n * stats.total
    if stats.limit is some(limit) and stats.total > limit { expect stats.depot_idle_bytes == 0 }
  }

  magazines.set_limit(depot, none)
  for cache in take caches { cache.close(depot) }

  // Every block that isn't live can be had again, once, without making another.
  made = depot.stats().blocks_made
  var last = open(depot, 0)
  for _ in 0..made - trimmed - model.shed - ledger.live.size {
    expect ledger.add(last.allocate(depot))
  }

  expect n * (depot.stats().blocks_made - made) == last.idle_bytes()
  last.close(depot)
}

test "it agrees with the model" (
  smallest: Thread,
  spare: u8,
  visit_threshold: Small,
  steps: List<Step>,
) {
  min_capacity = smallest + 1
  allowance = 2 * min_capacity * threads + spare
  follow(Settings { threads, allowance, min_capacity, max_capacity: 20, visit_threshold }, steps)
}

// Generated lists are short, and seldom shrink a thread that has grown several times. So this
// follows 300 steps, for each of which `draw` is given a thread.
fn follow_long_day(
  seed: u8,
  allowance: Int,
  visit_threshold: Int,
  draw: fn(edit random.Rng, Thread) -> Step,
) {
  var rng = random.new(seed)
  steps = List<Step>.filled_by(300, _ => {
    thread = rng.below(threads)
    draw(edit rng, thread)
  })

  follow(Settings { threads, allowance, min_capacity: 2, visit_threshold }, steps)
}

test "it agrees with the model through a long day" (seed: u8) {
  follow_long_day(seed, allowance: 60, visit_threshold: 4, (edit rng, thread) => {
    match rng.below(40) {
      0..=11 => :allocate(thread, 1 + rng.below(40))
      12..=24 => :free(thread, 1 + rng.below(40))
      25..=37 => :checkpoint(thread)
      38 => :reopen(thread)
      else => :trim(rng.below(9))
    }
  })
}

test "it agrees with the model through a long day near its limit" (seed: u8) {
  follow_long_day(seed, allowance: 40, visit_threshold: seed % 5, (edit rng, thread) => {
    match rng.below(40) {
      0..=3 => :allocate(thread, 1 + rng.below(20))
      4..=11 => :try_allocate(thread, 1 + rng.below(40))
      12..=22 => :free(thread, 1 + rng.below(30))
      23..=33 => :checkpoint(thread)
      34..=36 => :set_limit(rng.below(80))
      37 => :set_limit(none)
      38 => :reopen(thread)
      else => :trim(rng.below(9))
    }
  })
}

test "it agrees with the model through a long day of changes to the allowance" (seed: u8) {
  follow_long_day(seed, allowance: 12, visit_threshold: seed % 5, (edit rng, thread) => {
    match rng.below(40) {
      0..=7 => :allocate(thread, 1 + rng.below(40))
      8..=10 => :try_allocate(thread, 1 + rng.below(40))
      11..=20 => :free(thread, 1 + rng.below(40))
      21..=30 => :checkpoint(thread)
      31..=37 => :set_allowance(rng.below(100))
      38 => :set_limit(if rng.below(2) == 0 { none } else { rng.below(200) })
      else => :reopen(thread)
    }
  })
}

// The magazines here grow large enough for blocks to be prefetched.
test "it agrees with the model through a switch's lulls and surges, at the default settings" {
  var steps = List<Step>()
  for spell, batches in [1, 10, 100, 25, 1, 1, 50, 5, 1] {
    thread = spell % threads
    steps.grow_by(batches, :allocate(thread, 40))
    for _ in 0..batches {
      steps.extend([:free(thread, 30), :free((thread + 1) % threads, 10)])
    }

    for other in 0..threads { steps.push(:checkpoint(other)) }
  }

  steps.push(:trim(8))
  follow(Settings { threads, allowance: 4096 }, steps)
}
