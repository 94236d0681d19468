import ./samples { drawn }

test "entries are labeled and listed as in a printed crossword" {
  layout = drawn(["..#", "...", "#.."]) else panic("it's a fair grid")
  expect layout.entries.map(entry => "{entry.title()}: {entry.squares.map(it => "{it}").join(" ")}")
    == [
      "1 Across: 0 1",
      "3 Across: 3 4 5",
      "5 Across: 7 8",
      "1 Down: 0 3",
      "2 Down: 1 4 7",
      "4 Down: 5 8",
    ]
  expect layout.tickets_at(4) == [1, 4] and layout.tickets_at(2).is_empty()
  expect layout.squares().filter(square => layout.starts_a_ticket(square)) == [0, 1, 3, 5, 7]
}

test "a run of five, or a square by itself, is no grid" {
  expect drawn([".....", ".####"]) is none
  expect drawn(["..#", "##."]) is none
}

test "two islands don't interlock" {
  expect drawn(["..#..", "..#.."])?.interlocks() == false
  expect drawn(["..##", "....", "##.."])?.interlocks() == true
}

test "a random grid has the tickets that were asked for, and they interlock" (seed: u32) {
  var rng = random.new(seed)
  layout = random_layout(edit rng, 5, 5, 10)
  expect layout.entries.size == 10 and layout.interlocks()
}

test "different seeds nearly always give different shapes" {
  shapes = List.filled_by(40, seed => {
    var rng = random.new(seed)
    random_layout(edit rng, 5, 5, 10).squares()
  })

  expect Set.of(shapes).size >= 38
}
