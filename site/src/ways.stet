// Considering several tickets together, by listing all the ways in which they can be filled at
// once.
import ./arithmetic { Digit, Number }
import ./clue { Ticket, with_number }
import ./crossword { Crossword, Grid, digit_in, number_in, solves }
import ./filling {
  are_alike, are_rows, are_ways, has_all_settled, has_at_most, is_row, is_tidy, is_way, misses_none,
  puts, settles, shows,
}
import ./fitting { Sheet, adds, all_fit, fits, is_part_of, leads_to }
import ./layout { Square }
import ./leaving {
  are_left, are_numbers_left, are_rows_left, has_what_ways_left_settle, misses_none_left,
  ways_left_settle,
}
import ./notes { Notes }

part proofs/ways

// The tickets that are being considered, and a sheet for each way to fill them all.
pub data Ways { tickets: List<Ticket>, sheets: List<Sheet> }

pub spec fn covers(sheets: [Sheet], solution: [Digit?], crossword: Crossword) -> Bool {
  any sheet in sheets { leads_to(sheet, solution, crossword) }
}

// Whether it has every way, once each and no others, with the digits of each on its sheet.
pub spec fn Ways.is_exact(self, crossword: Crossword, known: Sheet) -> Bool {
  opaque

  is_tidy(crossword, known)
    and (every ticket in @tickets { ticket < crossword.clues.size })
    and are_ways(crossword, known, @tickets, @sheets)
    and misses_none(crossword, known, @tickets, @sheets)
    and every sheet in @sheets { shows(crossword, known, @tickets, sheet) }
}

// The same, of just the ways that these strikes and maybes leave.
pub spec fn Ways.is_all_left(self, crossword: Crossword, known: Sheet, notes: Notes) -> Bool {
  opaque

  is_tidy(crossword, known)
    and (every ticket in @tickets { ticket < crossword.clues.size })
    and are_left(crossword, known, notes, @tickets, @sheets)
    and misses_none_left(crossword, known, notes, @tickets, @sheets)
    and every sheet in @sheets { shows(crossword, known, @tickets, sheet) }
}

// Before any ticket is considered there's one way, which is the grid as it stands.
pub fn Ways.start(crossword: Crossword, grid: [Digit?]) -> Ways {
  claim result.tickets.is_empty() and result.sheets.size == 1
  claim result.is_exact(crossword, Sheet.of(crossword, grid))
  claim every solution: Grid {
    if is_part_of(grid, solution) { covers(result.sheets, solution, crossword) }
  }

  Ways { tickets: [], sheets: [Sheet.of(crossword, grid)] }
}

// Brings in one more ticket. It gives up, with none, if that makes over `limit` ways.
pub fn Ways.adding(self, crossword: Crossword, ticket: Ticket, limit: Size) -> Ways? {
  require ticket < crossword.clues.size

  claim if result is some(wider) {
    wider.tickets == @tickets + [ticket] and wider.sheets.size <= limit
  }

  // It finds just the ways that there are, and gives up only if there are too many.
  claim every known: Sheet {
    if @is_exact(crossword, known) {
      (result is not none) == has_at_most(crossword, known, @tickets + [ticket], limit)
        and if result is some(wider) { wider.is_exact(crossword, known) }
    }
  }

  // No solution is ever lost.
  claim every solution: Grid {
    if result is some(wider)
        and solves(solution, crossword)
        and covers(@sheets, solution, crossword) {
      covers(wider.sheets, solution, crossword)
    }
  }

  var sheets = List<Sheet>()
  for at, sheet in @sheets {
    invariant every known: Sheet {
      if @is_exact(crossword, known) { carry_on(crossword, known, self, ticket, at, sheets) }
    }

    more = continuations(crossword, sheet, ticket, limit - sheets.size)
    prove every known: Sheet {
      if @is_exact(crossword, known) {
        match more {
          some(found) => carry_on(crossword, known, self, ticket, at + 1, sheets + found)
          none => not has_at_most(crossword, known, @tickets + [ticket], limit)
        }
      }
    } by {
      if more is some(found) {
        one_more_sheet(crossword, known, self, ticket, at, sheets, found)
      } else {
        too_many_numbers(crossword, known, self, ticket, at, sheets, limit)
      }
    }

    sheets.append(try more)
  }

  prove every known: Sheet {
    if @is_exact(crossword, known) { misses_none(crossword, known, @tickets + [ticket], sheets) }
  } by {
    no_way_is_missed(crossword, known, self, ticket, sheets)
  }

  Ways { tickets: copy @tickets + [ticket], sheets }
}

fn continuations(crossword: Crossword, sheet: Sheet, ticket: Ticket, limit: Size) -> List<Sheet>? {
  require ticket < crossword.clues.size
  claim ticket < sheet.numbers.size and match result {
    some(sheets) => sheets.size <= limit and are_continuations(crossword, sheet, ticket, sheets)
    none => any numbers: List<Number> {
      numbers.size > limit and all_fit(crossword, sheet, ticket, numbers)
    }
  }

  claim every solution: Grid {
    if result is some(sheets)
        and solves(solution, crossword)
        and leads_to(sheet, solution, crossword) {
      covers(sheets, solution, crossword)
    }
  }

  numbers = try fitting.fitting(crossword, sheet, ticket, limit)

  // The solution's own number fits, so it's in the list, and its sheet carries the solution on.
  prove every solution: Grid {
    if solves(solution, crossword) and leads_to(sheet, solution, crossword) {
      any number in numbers { fitting.has_number(solution, crossword, ticket, number) }
    }
  } by {
    if number_in(solution, crossword.layout.entries[ticket]) is some(number) {
      fitting.the_true_number_fits(crossword, sheet, solution, ticket, number)
    }
  }

  numbers.map(number => sheet.supposing(crossword, ticket, number))
}

// Each way as a row, with a number for each ticket.
pub fn Ways.rows(self) -> List<List<Number>> {
  claim result.size == @sheets.size
  claim every crossword: Crossword {
    every known: Sheet {
      every notes: Notes {
        if @is_all_left(crossword, known, notes) {
          are_rows_left(crossword, known, notes, @tickets, result)
        }
      }
    }
  } by {
    a_row_for_each_way(
      crossword,
      known,
      notes,
      self,
      @sheets.map(sheet => row_of(sheet, @tickets)),
      result,
    )
  }

  @sheets.map(sheet => row_of(sheet, @tickets)).sorted()
}

fn row_of(sheet: Sheet, tickets: [Ticket]) -> List<Number> {
  claim is_row(result, tickets, sheet.numbers)

  tickets.map(ticket => sheet.numbers[ticket] else panic("a way fills all of its tickets"))
}

// The numbers of a ticket that's considered by itself, from the smallest up.
pub fn Ways.numbers(self) -> List<Number> {
  require @tickets.size == 1
  claim every crossword: Crossword {
    every known: Sheet {
      if @is_exact(crossword, known) {
        fitting.are_those_that_fit(crossword, known, @tickets[0], result)
      }
    }
  } by {
    no_notes_leave_every_way(crossword, known, self)
    a_row_for_each_number(crossword, known, self, @rows(), result)
  }

  @rows().map(row => row[0])
}

// The digits that every way has, or none if there's no way at all.
pub fn Ways.agreed(self) -> Grid? {
  claim (result is none) == @sheets.is_empty()
  claim if result is some(grid) {
    every sheet in @sheets {
      every square, digit in grid { digit is none or digit == digit_in(sheet.grid, square) }
    }
  }

  claim every crossword: Crossword {
    every known: Sheet {
      every notes: Notes {
        if @is_all_left(crossword, known, notes) and result is some(grid) {
          has_what_ways_left_settle(crossword, known, notes, @tickets, grid)
        }
      }
    }
  } by {
    if result is some(grid) {
      shared_digits_are_settled(crossword, known, notes, self, grid)
    }
  }

  first = try @sheets.first()
  List.filled_by(first.grid.size, square => {
    digit = first.grid[square]
    if @sheets.all(sheet => digit_in(sheet.grid, square) == digit) { digit } else { none }
  })
}
