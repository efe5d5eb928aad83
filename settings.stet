// What a program chooses when it makes a depot. Capacities are counted in blocks.

pub data Settings {
  // How many threads use the depot. They're numbered from 0.
  threads: Int,
  // The most that all threads' magazines can hold together. Each thread has two. It's the only
  // setting that can change later, by `set_allowance`.
  allowance: Int,
  // The capacity that a thread's magazines start with.
  min_capacity: Int = 8,
  // Magazines grow by doubling, but never past this, so that one thread can't take everything.
  max_capacity: Int = 1024,
  // A thread's magazines double once it has made more visits than this between two checkpoints, if
  // they'd still fit the limit. They halve at a checkpoint if it has made at most a quarter as
  // many, or to give way to another.
  visit_threshold: Int = 8,
}

pub type BadSettings = no_threads | bad_capacities | bad_thresholds | allowance_too_small

pub BadSettings is Shown {
  fn text(self) -> Text {
    match self {
      :no_threads => "threads must be at least 1"
      :bad_capacities => "min_capacity must be from 1 to max_capacity"
      :bad_thresholds => "visit_threshold can't be negative"
      :allowance_too_small => "allowance must be at least 2 * min_capacity * threads"
    }
  }
}

internal fn Settings.problem(self) -> BadSettings? {
  if @threads < 1 { return :no_threads }
  if not (1 <= @min_capacity <= @max_capacity) { return :bad_capacities }
  if @visit_threshold < 0 { return :bad_thresholds }

  // This divides, since the product could overflow.
  if @allowance / 2 / @min_capacity < @threads { return :allowance_too_small }
  none
}
