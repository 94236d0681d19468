import ./samples { small, small_answer, written }
import ./solver

fn plan_for(crossword: Crossword) -> List<List<Ticket>> {
  solver.work_through(crossword, 4).map(step => step.tickets)
}

test "a crossword with a plan that solves it makes a puzzle, graded by its widest step" {
  puzzle = Puzzle.of(small(), 0, plan_for(small())) else panic("it's a fair puzzle")
  expect puzzle.answer == written(small_answer)
  expect puzzle.grade == :steady and puzzle.opening_numbers == [27, 64]
}

test "a plan that stops short is refused" {
  expect Puzzle.of(small(), 0, []) is none
  expect Puzzle.of(small(), 0, [[0, 2]]) is none
}

test "an opening with more than a handful of numbers is refused" {
  expect Puzzle.of(small(), 3, plan_for(small())) is none
}

test "a crossword with several answers is refused" {
  var loose = small()
  loose.clues[4] = :linked(:less_by(96), 1)
  expect loose.is_solved_by(written(small_answer)) and loose.is_solved_by(written("27# 814 #81"))
  expect Puzzle.of(loose, 0, plan_for(loose)) is none
}
