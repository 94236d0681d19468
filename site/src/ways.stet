// Considering several tickets together, by listing all the ways in which they can be filled at
// once.
import ./arithmetic { Digit, Number }
import ./clue { Ticket }
import ./crossword { Crossword, Grid, digit_in, number_in, solves }
import ./fitting { Sheet, is_part_of, leads_to }

// The tickets that are being considered, and a sheet for each way to fill them all.
pub data Ways { tickets: List<Ticket>, sheets: List<Sheet> }

pub spec fn covers(sheets: [Sheet], solution: [Digit?], crossword: Crossword) -> Bool {
  any sheet in sheets { leads_to(sheet, solution, crossword) }
}

// Before any ticket is considered there's one way, which is the grid as it stands.
pub fn Ways.start(crossword: Crossword, grid: [Digit?]) -> Ways {
  claim every solution: Grid {
    if is_part_of(grid, solution) { covers(result.sheets, solution, crossword) }
  }

  Ways { tickets: [], sheets: [Sheet.of(crossword, grid)] }
}

// Brings in one more ticket. It gives up, with none, if that makes over `limit` ways.
pub fn Ways.adding(self, crossword: Crossword, ticket: Ticket, limit: Size) -> Ways? {
  require ticket < crossword.clues.size

  // No solution is ever lost.
  claim every solution: Grid {
    if result is some(wider)
        and solves(solution, crossword)
        and covers(@sheets, solution, crossword) {
      covers(wider.sheets, solution, crossword)
    }
  }

  var sheets = List<Sheet>()
  for sheet in @sheets {
    sheets.append(try continuations(crossword, sheet, ticket, limit - sheets.size))
  }

  Ways { tickets: copy @tickets + [ticket], sheets }
}

fn continuations(crossword: Crossword, sheet: Sheet, ticket: Ticket, limit: Size) -> List<Sheet>? {
  require ticket < crossword.clues.size
  claim every solution: Grid {
    if result is some(sheets)
        and solves(solution, crossword)
        and leads_to(sheet, solution, crossword) {
      covers(sheets, solution, crossword)
    }
  }

  numbers = try fitting.fitting(crossword, sheet, ticket, limit)

  // The solution's own number fits, so it's in the list, and its sheet carries the solution on.
  prove every solution: Grid {
    if solves(solution, crossword) and leads_to(sheet, solution, crossword) {
      any number in numbers { fitting.has_number(solution, crossword, ticket, number) }
    }
  } by {
    if number_in(solution, crossword.layout.entries[ticket]) is some(number) {
      fitting.the_true_number_fits(crossword, sheet, solution, ticket, number)
    }
  }

  numbers.map(number => sheet.supposing(crossword, ticket, number))
}

// Each way as a row, with a number for each ticket.
pub fn Ways.rows(self) -> List<List<Number>> {
  @sheets.map(sheet => @tickets.filter_map(ticket => sheet.numbers[ticket])).sorted()
}

// The digits that every way has, or none if there's no way at all.
pub fn Ways.agreed(self) -> Grid? {
  claim if result is some(grid) {
    every sheet in @sheets {
      every square, digit in grid { digit is none or digit == digit_in(sheet.grid, square) }
    }
  }

  first = try @sheets.first()
  List.filled_by(first.grid.size, square => {
    digit = first.grid[square]
    if @sheets.all(sheet => digit_in(sheet.grid, square) == digit) { digit } else { none }
  })
}
