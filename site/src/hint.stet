// What to tell a player who's stuck.
import ./arithmetic { Digit }
import ./crossword { digit_in }
import ./fitting { is_part_of }
import ./layout { Square }
import ./puzzle { Puzzle }
import ./solver
import ./step { Step }

// Nothing can be worked out from a wrong digit, so those come first.
pub type Hint = mistakes(List<Square>) | next(Step)

// It's none once the grid is full and right.
pub fn hint_for(puzzle: Puzzle, grid: [Digit?]) -> Hint? {
  // A hint never gives a wrong digit, and never calls a right one wrong.
  claim if result is some(:next(step)) { is_part_of(step.after, puzzle.answer) }
  claim if result is some(:mistakes(squares)) {
    every square in squares { digit_in(grid, square) != digit_in(puzzle.answer, square) }
  }

  wrong = mistakes(puzzle, grid)
  if not wrong.is_empty() { return :mistakes(wrong) }
  :next(try solver.easiest_step(puzzle.crossword, grid, puzzle.grade.width))
}

fn mistakes(puzzle: Puzzle, grid: [Digit?]) -> List<Square> {
  claim result.is_empty() == is_part_of(grid, puzzle.answer)

  var wrong = List<Square>()
  for square, digit in grid {
    if digit is not none and digit != digit_in(puzzle.answer, square) { wrong.push(square) }
  }

  wrong
}

// What's left of a hint that was given for the grid `then`, now that the player has moved on.
pub fn Hint.remaining(self, then: [Digit?], now: [Digit?]) -> Hint? {
  match self {
    :mistakes(squares) => {
      unchanged = squares.filter(square => now[square] == then[square])
      if unchanged.is_empty() { none } else { :mistakes(unchanged) }
    }
    :next(step) => {
      is_followed = step.squares().all(square => now[square] == step.after[square])
      is_undermined =
        then.size.any_below(square => then[square] is not none and now[square] != then[square])
      if is_followed or is_undermined { none } else { self }
    }
  }
}
