import ./samples { small, written }

fn taken(rows: Str, tickets: [Ticket]) -> Step {
  Step.of(small(), written(rows), tickets) else panic("there are a few ways")
}

test "a ticket by itself gives only the digits that all its numbers share" {
  expect taken("..# ... #..", [0]).squares().is_empty()

  // 21 and 28 are both triangular, so the second digit stays open.
  expect taken("2.# ... #..", [3]).rows == [[21], [28]]
  expect taken("2.# ... #..", [3]).squares().is_empty()
  expect taken("..# ... #.9", [5]).rows == [[19], [29], [59], [79], [89]]
}

test "two tickets together settle what neither does alone" {
  // The cube is 27 or 64, and three times 64 is too long.
  both = taken("..# ... #..", [0, 2])
  expect both.rows == [[27, 81]]
  expect both.after == written("27# ... #81") and both.squares() == [0, 1, 7, 8]
}

test "tickets that cross agree on their square" {
  expect taken("..# ... #..", [0, 3]).rows == [[27, 21], [27, 28], [64, 66]]
}

test "there's no step where the ways are too many, or where there are none" {
  expect Step.of(small(), small().blank(), [5]) is none
  expect Step.of(small(), written("3.# ... #.."), [0]) is none
}
