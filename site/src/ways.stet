// Considering several tickets together, by listing all the ways in which they can be filled at
// once.
import ./arithmetic { Digit, Number }
import ./clue { Ticket }
import ./crossword { Crossword, Grid, digit_in, solves }
import ./fitting { Sheet, is_part_of, leads_to }

// The tickets that are being considered, and a sheet for each way to fill them all.
pub data Ways { tickets: List<Ticket>, sheets: List<Sheet> }

pub spec fn covers(sheets: [Sheet], solution: [Digit?], crossword: Crossword) -> Bool {
  any sheet in sheets { leads_to(sheet, solution, crossword) }
}

// Before any ticket is considered there's one way, which is the grid as it stands.
pub fn Ways.start(crossword: Crossword, grid: [Digit?]) -> Ways {
  claim every solution: Grid {
    if is_part_of(grid, solution) { covers(result.sheets, solution, crossword) }
  }

  Ways { tickets: [], sheets: [Sheet.of(crossword, grid)] }
}

// Brings in one more ticket. It gives up, with none, if that makes over `limit` ways.
pub fn Ways.adding(self, crossword: Crossword, ticket: Ticket, limit: Size) -> Ways? {
  require ticket < crossword.clues.size

  // No solution is ever lost.
  claim every solution: Grid {
    if result is some(wider)
        and solves(solution, crossword)
        and covers(@sheets, solution, crossword) {
      covers(wider.sheets, solution, crossword)
    }
  }

  var sheets = List<Sheet>()
  for sheet in @sheets {
    for number in try fitting.fitting(crossword, sheet, ticket, limit - sheets.size) {
      sheets.push(sheet.supposing(crossword, ticket, number))
    }
  }

  Ways { tickets: @tickets + [ticket], sheets }
}

// Each way as a row, with a number for each ticket.
pub fn Ways.rows(self) -> List<List<Number>> {
  @sheets.map(sheet => @tickets.filter_map(ticket => sheet.numbers[ticket]))
}

// The digits that every way has, or none if there's no way at all.
pub fn Ways.agreed(self) -> Grid? {
  claim if result is some(grid) {
    every sheet in @sheets {
      every square, digit in grid { digit is none or digit == digit_in(sheet.grid, square) }
    }
  }

  first = try @sheets.first()
  List.filled_by(first.grid.size, square => {
    digit = first.grid[square]
    if @sheets.all(sheet => digit_in(sheet.grid, square) == digit) { digit } else { none }
  })
}
