// What to tell a player who's stuck.
import ./arithmetic { Digit }
import ./clue { Ticket }
import ./crossword { Crossword, Grid, digit_in, number_in, solves }
import ./deducing { are_finished_or_among }
import ./filling
import ./fitting { Sheet, is_part_of }
import ./layout { Square }
import ./leaving { strikes_truth }
import ./puzzle { Puzzle }
import ./solver { can_consider, fill_a_square }
import ./step { Step, most_ways, stays_short }
import ./strikes { Strikes }

part proofs/hint

// Nothing can be worked out from a wrong digit, so those come first. Next come the tickets whose
// true number is struck.
pub type Hint = mistakes(List<Square>) | wrongly_struck(List<Ticket>) | next(Step)

// It's none once the grid is full and right, and no true number is struck.
pub fn hint_for(puzzle: Puzzle, grid: [Digit?], strikes: Strikes) -> Hint? {
  // A hint never gives a wrong digit.
  claim if result is some(:next(step)) { is_part_of(step.after, puzzle.answer) }

  // If any digits are wrong, it gives just those, so it never calls a right one wrong.
  claim (result is some(:mistakes(_))) == not is_part_of(grid, puzzle.answer)
  claim if result is some(:mistakes(squares)) {
    every square: Square { squares.has(square) == is_wrong(puzzle, grid, square) }
  }

  // With the digits right, it names just the tickets whose true number is struck, if there are any.
  claim (result is some(:wrongly_struck(_)))
    == (is_part_of(grid, puzzle.answer) and any ticket: Ticket {
      strikes_truth(strikes, puzzle.answer, puzzle.crossword, ticket)
    })

  claim if result is some(:wrongly_struck(tickets)) {
    every ticket: Ticket {
      tickets.has(ticket) == strikes_truth(strikes, puzzle.answer, puzzle.crossword, ticket)
    }
  }

  // Otherwise it's a step from the player's digits, no harder than the grade, that fills a square.
  claim if result is some(:next(step)) {
    step.before == grid
      and step.is_exact(puzzle.crossword)
      and step.tickets.size <= puzzle.grade.width
      and any square, digit in step.after { digit is not none and digit_in(grid, square) is none }
  }

  // No step with fewer tickets would do.
  spec known = Sheet.of(puzzle.crossword, grid)
  claim every order: List<Ticket> {
    if result is some(:next(step))
        and 0 < order.size < step.tickets.size
        and can_consider(puzzle.crossword, known, order) {
      not fill_a_square(puzzle.crossword, known, order)
    }
  }

  // There's always one, until the grid is full and right.
  claim if result is none { is_part_of(puzzle.answer, grid) } by {
    a_step_is_left(puzzle, grid, puzzle.steps.size - 1)
  }

  wrong = mistakes(puzzle, grid)
  if not wrong.is_empty() { return :mistakes(wrong) }
  tickets = wrongly_struck(puzzle, strikes)
  if not tickets.is_empty() { return :wrongly_struck(tickets) }
  :next(try solver.easiest_step(puzzle.crossword, grid, puzzle.grade.width))
}

spec fn is_wrong(puzzle: Puzzle, grid: [Digit?], square: Square) -> Bool {
  digit_in(grid, square) is some(digit) and digit_in(puzzle.answer, square) != digit
}

fn mistakes(puzzle: Puzzle, grid: [Digit?]) -> List<Square> {
  claim every square: Square { result.has(square) == is_wrong(puzzle, grid, square) }
  claim result.is_empty() == is_part_of(grid, puzzle.answer)

  var wrong = List<Square>()
  for square, digit in grid {
    if digit is not none and digit != digit_in(puzzle.answer, square) { wrong.push(square) }
  }

  wrong
}

fn wrongly_struck(puzzle: Puzzle, strikes: Strikes) -> List<Ticket> {
  claim every ticket: Ticket {
    result.has(ticket) == strikes_truth(strikes, puzzle.answer, puzzle.crossword, ticket)
  }

  var tickets = List<Ticket>()
  for ticket, entry in puzzle.crossword.layout.entries {
    if number_in(puzzle.answer, entry) is some(number) and strikes.has(ticket, number) {
      tickets.push(ticket)
    }
  }

  tickets
}

// A hint, with the digits and strikes that it was given for.
pub data Advice { hint: Hint, grid_then: Grid, strikes_then: Strikes }

// What's left of the hint, now that the player has these digits and strikes.
pub fn Advice.remaining(self, grid_now: [Digit?], strikes_now: Strikes) -> Hint? {
  // A cross stays on a digit for just as long as that's unchanged.
  claim if @hint is :mistakes(squares) {
    every square: Square {
      (result is some(:mistakes(left)) and left.has(square))
        == (squares.has(square) and digit_in(grid_now, square) == digit_in(@grid_then, square))
    }
  }

  // A ticket is named for just as long as its strikes are unchanged.
  claim if @hint is :wrongly_struck(tickets) {
    every ticket: Ticket {
      (result is some(:wrongly_struck(left)) and left.has(ticket))
        == (tickets.has(ticket) and strikes_now.are_same_for(ticket, @strikes_then))
    }
  }

  // A step is only shown while the digits that it rests on are still there.
  claim if result is some(:next(_)) { result == @hint and is_part_of(@grid_then, grid_now) }

  match @hint {
    :mistakes(squares) => {
      unchanged = squares.filter(square => grid_now[square] == @grid_then[square])
      if unchanged.is_empty() { none } else { :mistakes(unchanged) }
    }
    :wrongly_struck(tickets) => {
      unchanged = tickets.filter(ticket => strikes_now.are_same_for(ticket, @strikes_then))
      if unchanged.is_empty() { none } else { :wrongly_struck(unchanged) }
    }
    :next(step) => {
      is_followed = step.squares().all(square => grid_now[square] == step.after[square])
      is_undermined = @grid_then.size.any_below(
        square => @grid_then[square] is not none and grid_now[square] != @grid_then[square]
      )
      if is_followed or is_undermined { none } else { @hint }
    }
  }
}
