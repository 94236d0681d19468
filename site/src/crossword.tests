import ./samples { small, small_answer, written }

fn standings(rows: Str) -> List<Standing> {
  small().layout.tickets().map(ticket => small().standing(written(rows), ticket))
}

test "tickets are read across and down" {
  expect small().numbers_in(written(small_answer)) == [27, 824, 81, 28, 728, 41]
  expect small().numbers_in(written("07# 82. #81")) == [none, none, 81, none, 728, none]
}

test "the answer solves the crossword, and no grid that's one digit away does" {
  expect small().is_solved_by(written(small_answer))
  for square in small().layout.squares() {
    for digit in 0..=9 {
      var grid = written(small_answer)
      is_same = grid[square] == digit
      grid[square] = digit
      expect small().is_solved_by(grid) == is_same
    }
  }
}

test "each ticket's standing says which rule it breaks" {
  expect standings("0.# ... #..")[0] == :starts_with_zero
  expect standings("27# 7.. #..")[0] == :same_as(3)
  expect standings("26# ... #..")[0] == :false_clue
  expect standings("..# ... #81")[2] == :waiting
  expect standings("27# ... #81")
    == [:sound, :unfinished, :sound, :unfinished, :unfinished, :unfinished]
}
