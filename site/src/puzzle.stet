// A crossword that's fit to be played. The setter can propose anything, but the page only ever
// shows a Puzzle, and these claims hold of every one.
import ./arithmetic { Number }
import ./clue { Ticket }
import ./crossword { Crossword, Grid, number_in, solves }
import ./deducing { can_be_solved }
import ./filling
import ./fitting { Sheet, fits, is_part_of }
import ./step { Step }

// A grade says how many entries are considered together at the hardest step.
pub table Grade | width: Size | title: Str | meaning: Str {
  gentle        | 1           | "Gentle"   | "one ticket at a time"
  steady        | 2           | "Steady"   | "two tickets together"
  tricky        | 3           | "Tricky"   | "three tickets together"
  fiendish      | 4           | "Fiendish" | "four tickets together"
}

pub type Puzzle {
  pub readonly crossword: Crossword,
  pub readonly answer: Grid,
  pub readonly opening: Ticket,
  pub readonly opening_numbers: List<Number>,
  pub readonly steps: List<Step>,
  pub readonly grade: Grade,
}
  // In the answer no ticket starts with zero, no two are equal, and every clue is true.
  claim solves(@answer, @crossword)
  // There's no other answer.
  claim every other: Grid {
    if solves(other, @crossword) {
      every entry in @crossword.layout.entries {
        number_in(other, entry) == number_in(@answer, entry)
      }
    }
  }
  // On an empty grid, only a handful of numbers fit the opening entry.
  claim @opening < @crossword.clues.size and @opening_numbers.size <= 6
  claim every number: Number {
    @opening_numbers.has(number)
      == fits(@crossword, Sheet.of(@crossword, @crossword.blank()), @opening, number)
  }
  // The explanation leads from the empty grid to the answer, and its widest step is the grade's.
  claim leads(@steps, @crossword.blank(), @answer)
  claim every step in @steps {
    step.is_exact(@crossword) and step.tickets.size <= @grade.width
  }
  claim any step in @steps { step.tickets.size == @grade.width }

spec fn leads(steps: [Step], from: Grid, to: Grid) -> Bool {
  (every at, step in steps {
    step.before == if at == 0 { from } else { steps[at - 1].after }
  }) and to == if steps.size == 0 { from } else { steps[steps.size - 1].after }
}

// The explanation shows that steps of the grade's width are enough.
pub proof fn its_grade_is_enough(puzzle: Puzzle) {
  claim can_be_solved(puzzle.crossword, puzzle.grade.width)

  crossword = puzzle.crossword
  grids = puzzle.steps.map(step => step.after)
  prove every step in puzzle.steps {
    deducing.follows(crossword, step.before, step.tickets, step.after)
  } by {
    unfold filling.has_all_settled(
      crossword,
      Sheet.of(crossword, step.before),
      step.tickets,
      step.after,
    )
  }

  prove deducing.are_reached(crossword, puzzle.grade.width, grids)
  unfold can_be_solved(crossword, puzzle.grade.width)
}

pub const handful = 6

// The plan has the tickets to consider at each step. This gives none unless it solves the
// crossword.
pub fn Puzzle.of(crossword: Crossword, opening: Ticket, plan: [List<Ticket>]) -> Puzzle? {
  claim if result is some(puzzle) { puzzle.crossword == crossword and puzzle.opening == opening }

  if opening >= crossword.clues.size { return none }
  empty = Sheet.of(crossword, crossword.blank())
  opening_numbers = try fitting.fitting(crossword, empty, opening, limit: handful)

  var grid = crossword.blank(), steps = List<Step>()
  for tickets in plan {
    // The steps so far are exact, and lead to digits that every solution has.
    invariant leads(steps, crossword.blank(), grid)
    invariant every step in steps { step.is_exact(crossword) }
    invariant every solution: Grid {
      if solves(solution, crossword) { is_part_of(grid, solution) }
    }

    next = try Step.of(crossword, grid, tickets)
    grid = next.after
    steps.push(next)
  }

  if not crossword.is_solved_by(grid) { return none }
  hardest = try steps.max_by(step => step.width())
  grade = try Grade.all.first_where(grade => grade.width == hardest.width())
  Puzzle { crossword, answer: grid, opening, opening_numbers, steps, grade }
}
