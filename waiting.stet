// What waiting threads need from the allowance in order to double. It's kept by capacity, and each
// capacity is double the one before, so the time that's spent here under the lock doesn't grow with
// the threads.
import ./pair { Capacity }

// What the waiting threads of one capacity need between them. It's 0 once they've all stopped.
internal data Need { capacity: Capacity, blocks: Int }

internal type Waiting { internal readonly needs: List<Need> = [] }
  claim every i, need in @needs {
    every j in 0..i { @needs[j].capacity != need.capacity }
  }
  claim every need in @needs {
    need.blocks >= 0 and need.blocks == recorded_need_at(@needs, need.capacity)
  }

internal fn Waiting.new() -> Waiting { Waiting {} }

internal fn Waiting.add(edit self, capacity: Capacity) {
  claim @has_changed(old self, capacity, 2 * capacity)

  if edit @needs.first_where(need => need.capacity == capacity) is some(need) {
    need.blocks += 2 * capacity
  } else {
    @needs.push(Need { capacity, blocks: 2 * capacity })
  }
}

internal fn Waiting.remove(edit self, capacity: Capacity) {
  proved require recorded_need_at(@needs, capacity) >= 2 * capacity

  claim @has_changed(old self, capacity, -2 * capacity)

  edit need = @needs.first_where(each => each.capacity == capacity)
    else panic("a thread of this capacity is waiting")
  need.blocks -= 2 * capacity
}

// What the waiting threads that are smaller than this need, for each to double once.
internal fn Waiting.need_below(self, capacity: Capacity) -> Int {
  claim result == recorded_need_below(@needs, capacity)

  @needs.sum(need => if need.capacity < capacity { need.blocks } else { 0 })
}

// These two go by the records here. Allowance claims that they agree with the threads' shares.
internal spec fn recorded_need_at(needs: [Need], capacity: Int) -> Int {
  needs.sum(need => if need.capacity == capacity { need.blocks } else { 0 })
}

internal spec fn recorded_need_below(needs: [Need], capacity: Int) -> Int {
  needs.sum(need => if need.capacity < capacity { need.blocks } else { 0 })
}

spec fn Waiting.has_changed(self, earlier: Waiting, capacity: Int, change: Int) -> Bool {
  every other: Int {
    recorded_need_at(@needs, other)
        == recorded_need_at(earlier.needs, other) + (if capacity == other { change } else { 0 })
      and recorded_need_below(@needs, other)
        == recorded_need_below(earlier.needs, other) + (if capacity < other { change } else { 0 })
  }
}

internal spec fn Waiting.has(self, capacity: Int) -> Bool {
  any need in @needs { need.capacity == capacity and need.blocks > 0 }
}
