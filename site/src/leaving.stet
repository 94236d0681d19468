// What strikes and maybes leave of the ways to fill some tickets. Nothing here runs: it's what the
// lists are proved against.
import ./arithmetic { Digit, Number }
import ./clue { Ticket }
import ./crossword { Crossword, digit_at, digit_in, number_in }
import ./filling { are_ways, is_row, is_way, puts }
import ./fitting { Sheet, fits }
import ./layout { Square }
import ./notes { Notes }
import ./strikes { Strikes }

// Whether a number isn't struck for a ticket, and has a digit that the maybes allow in each of its
// squares.
pub spec fn is_left(crossword: Crossword, notes: Notes, ticket: Ticket, number: Number) -> Bool {
  entries = crossword.layout.entries
  ticket < entries.size
    and not notes.strikes.has(ticket, number)
    and every at, square in entries[ticket].squares {
      notes.maybes.allow(square, digit_at(entries[ticket], at, number))
    }
}

// Whether a list has just the numbers that fit a ticket and are left, from the smallest up.
pub spec fn are_numbers_left(
  crossword: Crossword,
  known: Sheet,
  notes: Notes,
  ticket: Ticket,
  numbers: [Number],
) -> Bool {
  ticket < crossword.clues.size
    and ticket < known.numbers.size
    and (every number: Number {
      numbers.has(number)
        == (fits(crossword, known, ticket, number) and is_left(crossword, notes, ticket, number))
    })
    and every later in 0..numbers.size {
      every earlier in 0..later { numbers[earlier] < numbers[later] }
    }
}

// Whether each of these tickets has a number that's left. Other tickets' strikes and maybes don't
// count.
pub spec fn is_way_left(
  crossword: Crossword,
  notes: Notes,
  tickets: [Ticket],
  way: [Number?],
) -> Bool {
  every ticket in tickets {
    if clue.known(way, ticket) is some(number) { is_left(crossword, notes, ticket, number) }
  }
}

// Each sheet has a way that's left, and no two have the same.
pub spec fn are_left(
  crossword: Crossword,
  known: Sheet,
  notes: Notes,
  tickets: [Ticket],
  sheets: [Sheet],
) -> Bool {
  are_ways(crossword, known, tickets, sheets)
    and every sheet in sheets { is_way_left(crossword, notes, tickets, sheet.numbers) }
}

pub spec fn misses_none_left(
  crossword: Crossword,
  known: Sheet,
  notes: Notes,
  tickets: [Ticket],
  sheets: [Sheet],
) -> Bool {
  every way: List<Number?> {
    if is_way(crossword, known, tickets, way) and is_way_left(crossword, notes, tickets, way) {
      any sheet in sheets { sheet.numbers == way }
    }
  }
}

// Whether a table has a row for each way that's left, once each and no others.
pub spec fn are_rows_left(
  crossword: Crossword,
  known: Sheet,
  notes: Notes,
  tickets: [Ticket],
  rows: [List<Number>],
) -> Bool {
  opaque

  rows.all_distinct(row => row)
    and (every row in rows {
      any way: List<Number?> {
        is_way(crossword, known, tickets, way)
          and is_way_left(crossword, notes, tickets, way)
          and is_row(row, tickets, way)
      }
    })
    and every way: List<Number?> {
      if is_way(crossword, known, tickets, way) and is_way_left(crossword, notes, tickets, way) {
        any row in rows { is_row(row, tickets, way) }
      }
    }
}

// Whether every way that's left puts this digit in this square.
pub spec fn ways_left_settle(
  crossword: Crossword,
  known: Sheet,
  notes: Notes,
  tickets: [Ticket],
  square: Square,
  digit: Digit,
) -> Bool {
  opaque

  every way: List<Number?> {
    if is_way(crossword, known, tickets, way) and is_way_left(crossword, notes, tickets, way) {
      puts(crossword, tickets, way, square, digit)
    }
  }
}

// Whether these are just the empty squares that get the same digit in every way that's left.
pub spec fn are_highlights(
  crossword: Crossword,
  known: Sheet,
  notes: Notes,
  tickets: [Ticket],
  squares: [Square],
) -> Bool {
  every square: Square {
    squares.has(square)
      == (digit_in(known.grid, square) is none and any digit: Digit {
        ways_left_settle(crossword, known, notes, tickets, square, digit)
      })
  }
}

// Whether a grid has just the known digits and those that the ways left settle.
pub spec fn has_what_ways_left_settle(
  crossword: Crossword,
  known: Sheet,
  notes: Notes,
  tickets: [Ticket],
  grid: [Digit?],
) -> Bool {
  opaque

  grid.size == known.grid.size and every square: Square {
    every digit: Digit {
      (digit_in(grid, square) == digit)
        == (digit_in(known.grid, square) == digit
          or ways_left_settle(crossword, known, notes, tickets, square, digit))
    }
  }
}

// Whether this solution's number for a ticket is struck.
pub spec fn strikes_truth(
  strikes: Strikes,
  solution: [Digit?],
  crossword: Crossword,
  ticket: Ticket,
) -> Bool {
  ticket < crossword.clues.size
    and number_in(solution, crossword.layout.entries[ticket]) is some(number)
    and strikes.has(ticket, number)
}

// Whether it's struck, or goes against the maybes.
pub spec fn rules_out_truth(
  notes: Notes,
  solution: [Digit?],
  crossword: Crossword,
  ticket: Ticket,
) -> Bool {
  ticket < crossword.clues.size
    and number_in(solution, crossword.layout.entries[ticket]) is some(number)
    and not is_left(crossword, notes, ticket, number)
}
