// One step of reasoning: list the ways to fill a few tickets, and write down what they all agree
// on.
import ./arithmetic { Digit, Number }
import ./clue { Ticket }
import ./crossword { Crossword, Grid, digit_in, solves }
import ./filling { are_rows, has_all_settled, has_at_most, is_way }
import ./fitting { Sheet, is_part_of }
import ./layout { Square }
import ./ways { Ways }

// A person can keep track of a list this long, so a step never has a longer one. The two spec
// functions below spell out their own 12, so that they judge this limit, and don't just follow it.
pub const most_ways = 12

pub type Step {
  pub readonly tickets: List<Ticket>,
  pub readonly rows: List<List<Number>>,
  pub readonly before: Grid,
  pub readonly after: Grid,
}

// Whether a step has a row for each way to fill its tickets and no other, and writes just the
// digits that those share. Its lists are short, too.
pub spec fn Step.is_exact(self, crossword: Crossword) -> Bool {
  known = Sheet.of(crossword, @before)
  (every ticket in @tickets { ticket < crossword.clues.size })
    and are_rows(crossword, known, @tickets, @rows)
    and has_all_settled(crossword, known, @tickets, @after)
    and 1 <= @rows.size <= 12
    and stays_short(crossword, known, @tickets)
}

// Whether there are never more than twelve ways, as these tickets are brought in one by one.
pub spec fn stays_short(crossword: Crossword, known: Sheet, tickets: [Ticket]) -> Bool {
  every size in 1..=tickets.size { has_at_most(crossword, known, tickets[..size], 12) }
}

// Considers these tickets in turn. It's none if the ways get too many, or if there's no way.
pub fn Step.of(crossword: Crossword, grid: [Digit?], tickets: [Ticket]) -> Step? {
  spec known = Sheet.of(crossword, grid)
  claim if result is some(step) {
    step.tickets == tickets and step.before == grid and step.is_exact(crossword)
  }

  claim if result is none and stays_short(crossword, known, tickets) {
    every way: List<Number?> { not is_way(crossword, known, tickets, way) }
  }

  // A step is never a guess: what it writes is in every solution that has the digits so far.
  claim every solution: Grid {
    if result is some(step) and solves(solution, crossword) and is_part_of(grid, solution) {
      is_part_of(step.after, solution)
    }
  }

  var found = Ways.start(crossword, grid)
  for at, ticket in tickets {
    invariant found.tickets == tickets[..at] and found.is_exact(crossword, known)
    invariant found.sheets.size <= most_ways and stays_short(crossword, known, tickets[..at])
    invariant every solution: Grid {
      if solves(solution, crossword) and is_part_of(grid, solution) {
        ways.covers(found.sheets, solution, crossword)
      }
    }

    found = try found.adding(crossword, ticket, most_ways)
  }

  proof ways.no_notes_leave_every_way(crossword, known, found)
  after = try found.agreed()
  Step { tickets: tickets.list(), rows: found.rows(), before: grid.list(), after }
}

// How many entries are considered together.
pub fn Step.width(self) -> Size { @tickets.size }

// The squares that this step fills.
pub fn Step.squares(self) -> List<Square> { newly_filled(@before, @after) }

pub fn newly_filled(before: [Digit?], after: [Digit?]) -> List<Square> {
  claim every square: Square {
    result.has(square) == (square < after.size and after[square] != digit_in(before, square))
  }

  var squares = List<Square>()
  for square, digit in after {
    if digit != before[square] { squares.push(square) }
  }

  squares
}
