// What a program chooses when it makes a depot. Capacities are counted in blocks.

pub data Settings {
  // How many threads use the depot. They're numbered from 0.
  threads: Int,
  // The most that all threads' magazines can hold together. Each thread has two.
  allowance: Int,
  // The capacity that a thread's magazines start with.
  min_capacity: Int = 8,
}

pub type BadSettings = no_threads | bad_capacities | allowance_too_small

pub BadSettings is Shown {
  fn text(self) -> Text {
    match self {
      :no_threads => "threads must be at least 1"
      :bad_capacities => "min_capacity must be at least 1"
      :allowance_too_small => "allowance must be at least 2 * min_capacity * threads"
    }
  }
}

internal fn Settings.problem(self) -> BadSettings? {
  if @threads < 1 { return :no_threads }
  if @min_capacity < 1 { return :bad_capacities }

  // This divides, since the product could overflow.
  if @allowance / 2 / @min_capacity < @threads { return :allowance_too_small }
  none
}
