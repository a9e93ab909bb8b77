// Each key's true result for the player to move: 0 for a loss, 1 for a draw and 2 for a win.
fn result_of(key: Key) -> Int { Int(key % 3) }

fn needs(goal: Goal) -> Int {
  if goal is :win { 2 } else { 1 }
}

test "it knows just what follows from what was recorded" (questions: List<(u8, Goal)>) {
  var stored = Table.new(), bounds = Map<Key, (Int, Int)>()
  for (byte, goal) in questions {
    key = u64(byte % 6)
    is_reached = result_of(key) >= needs(goal)
    stored.record(key, goal, is_reached)
    edit known = bounds.get_or_insert(key, (0, 2))
    if is_reached {
      known.0 = max(known.0, needs(goal))
    } else {
      known.1 = min(known.1, needs(goal) - 1)
    }
  }

  expect stored.size == bounds.size
  for key in 0..6 {
    (low, high) = bounds.get(u64(key)) else (0, 2)
    for goal in Goal.all {
      expected: Bool? = if low >= needs(goal) {
        true
      } else if high < needs(goal) {
        false
      } else {
        none
      }

      expect stored.reaches(u64(key), goal) == expected
    }
  }
}

test "nothing is lost as it grows, from the smallest key to the largest" {
  keys = List.filled_by(3000, i => u64(i)) + List.filled_by(3000, i => u64((1 << 56) - 1 - i))
  var stored = Table.new()
  for key in keys { stored.record(key, :win, result_of(key) == 2) }
  expect stored.size == keys.size and stored.reaches(3000, :win) is none
  for key in keys { expect stored.reaches(key, :win) == (result_of(key) == 2) }
}

test "a search wraps around from the last slot to the first" {
  var stored = Table.new()
  colliding = List
    .filled_by(10_000, i => u64(i))
    .filter(key => home_slot(stored.slots, key) == initial_slots - 1)
  stored.record(colliding[0], :win, true)
  stored.record(colliding[1], :win, false)
  expect stored.slots[0] >> fact_bits == colliding[1]
  expect colliding[..3].map(key => stored.reaches(key, :win)) == [true, false, none]
}
