// The room that waiting threads need in order to double. It's kept by capacity, and each capacity
// is double the one before, so the time that's spent here under the lock doesn't grow with the
// threads.
import ./pair { Capacity }

// What the waiting threads of one capacity need between them. It's 0 once they've all stopped.
internal data Need { capacity: Capacity, room: Int }

internal type Waiting { internal readonly needs: List<Need> = [] }
  claim every i, need in @needs {
    every j in 0..i { @needs[j].capacity != need.capacity }
  }
  claim every need in @needs {
    need.room >= 0 and need.room == room_at(@needs, need.capacity)
  }

internal fn Waiting.new() -> Waiting { Waiting {} }

internal fn Waiting.add(edit self, capacity: Capacity) {
  claim @has_changed(old self, capacity, 2 * capacity)

  if edit @needs.first_where(need => need.capacity == capacity) is some(need) {
    need.room += 2 * capacity
  } else {
    @needs.push(Need { capacity, room: 2 * capacity })
  }
}

internal fn Waiting.remove(edit self, capacity: Capacity) {
  proved require room_at(@needs, capacity) >= 2 * capacity

  claim @has_changed(old self, capacity, -2 * capacity)

  edit need = @needs.first_where(each => each.capacity == capacity)
    else panic("a thread of this capacity is waiting")
  need.room -= 2 * capacity
}

// What it takes for every waiting thread that's smaller than this to double once.
internal fn Waiting.needed_below(self, capacity: Capacity) -> Int {
  claim result == room_below(@needs, capacity)

  @needs.sum(need => if need.capacity < capacity { need.room } else { 0 })
}

internal spec fn room_at(needs: [Need], capacity: Int) -> Int {
  needs.sum(need => if need.capacity == capacity { need.room } else { 0 })
}

internal spec fn room_below(needs: [Need], capacity: Int) -> Int {
  needs.sum(need => if need.capacity < capacity { need.room } else { 0 })
}

spec fn Waiting.has_changed(self, earlier: Waiting, capacity: Int, change: Int) -> Bool {
  every other: Int {
    room_at(@needs, other)
        == room_at(earlier.needs, other) + (if capacity == other { change } else { 0 })
      and room_below(@needs, other)
        == room_below(earlier.needs, other) + (if capacity < other { change } else { 0 })
  }
}

internal spec fn Waiting.has(self, capacity: Int) -> Bool {
  any need in @needs { need.capacity == capacity and need.room > 0 }
}
