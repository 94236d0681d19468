import ./samples { drawn }

// The tickets are 0 1, 3 4 and 5 6 7 8 across, and then 0 5, 1 6 and 3 8 down.
fn sample() -> Layout { drawn(["..#..", "....#"]) else panic("it's a fair grid") }

test "a click keeps the direction where it can, and a second click turns" {
  expect Cursor {}.clicked(sample(), 6) == Cursor { ticket: 2, at: 1 }
  expect Cursor {}.clicked(sample(), 0) == Cursor { ticket: 3, at: 0 }
  expect Cursor { ticket: 3 }.clicked(sample(), 0) == Cursor { ticket: 0, at: 0 }
  expect Cursor { ticket: 3 }.clicked(sample(), 7) == Cursor { ticket: 2, at: 2 }
  expect Cursor { ticket: 3 }.clicked(sample(), 2) == Cursor { ticket: 3 }
}

test "an arrow jumps over a block, and stops at the edge" {
  expect Cursor { at: 1 }.moved(sample(), :across, 1) == Cursor { ticket: 1, at: 0 }
  expect Cursor { at: 1 }.moved(sample(), :down, 1) == Cursor { ticket: 4, at: 1 }
  expect Cursor { ticket: 1, at: 1 }.moved(sample(), :across, 1) == Cursor { ticket: 1, at: 1 }
  expect Cursor { ticket: 1, at: 1 }.moved(sample(), :down, 1) == Cursor { ticket: 1, at: 1 }
  expect Cursor { ticket: 2 }.moved(sample(), :across, -1) == Cursor { ticket: 2 }
}

test "the tickets go round, and their squares don't" {
  expect Cursor {}.next_ticket(sample(), -1).ticket == 5
  expect Cursor { ticket: 5, at: 1 }.next_ticket(sample(), 1) == Cursor {}
  expect Cursor { at: 1 }.along(sample(), 1).at == 1 and Cursor {}.along(sample(), -1).at == 0
}
