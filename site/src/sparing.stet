// What strikes leave of the ways to fill some tickets. Nothing here runs: it's what the lists are
// proved against.
import ./arithmetic { Digit, Number }
import ./clue { Ticket }
import ./crossword { Crossword, digit_in, number_in }
import ./filling { are_ways, is_row, is_way, puts }
import ./fitting { Sheet }
import ./layout { Square }
import ./strikes { Strikes }

// Whether none of these tickets has a number that's struck for it. Other tickets' strikes don't
// count.
pub spec fn is_spared(strikes: Strikes, tickets: [Ticket], way: [Number?]) -> Bool {
  every ticket in tickets {
    if clue.known(way, ticket) is some(number) { not strikes.has(ticket, number) }
  }
}

// Each sheet has a way that's left, and no two have the same.
pub spec fn are_left(
  crossword: Crossword,
  known: Sheet,
  strikes: Strikes,
  tickets: [Ticket],
  sheets: [Sheet],
) -> Bool {
  are_ways(crossword, known, tickets, sheets)
    and every sheet in sheets { is_spared(strikes, tickets, sheet.numbers) }
}

pub spec fn misses_none_left(
  crossword: Crossword,
  known: Sheet,
  strikes: Strikes,
  tickets: [Ticket],
  sheets: [Sheet],
) -> Bool {
  every way: List<Number?> {
    if is_way(crossword, known, tickets, way) and is_spared(strikes, tickets, way) {
      any sheet in sheets { sheet.numbers == way }
    }
  }
}

// Whether a table has a row for each way that's left, once each and no others.
pub spec fn are_rows_left(
  crossword: Crossword,
  known: Sheet,
  strikes: Strikes,
  tickets: [Ticket],
  rows: [List<Number>],
) -> Bool {
  opaque

  rows.all_distinct(row => row)
    and (every row in rows {
      any way: List<Number?> {
        is_way(crossword, known, tickets, way)
          and is_spared(strikes, tickets, way)
          and is_row(row, tickets, way)
      }
    })
    and every way: List<Number?> {
      if is_way(crossword, known, tickets, way) and is_spared(strikes, tickets, way) {
        any row in rows { is_row(row, tickets, way) }
      }
    }
}

// Whether every way that's left puts this digit in this square.
pub spec fn rest_settle(
  crossword: Crossword,
  known: Sheet,
  strikes: Strikes,
  tickets: [Ticket],
  square: Square,
  digit: Digit,
) -> Bool {
  opaque

  every way: List<Number?> {
    if is_way(crossword, known, tickets, way) and is_spared(strikes, tickets, way) {
      puts(crossword, tickets, way, square, digit)
    }
  }
}

// Whether a grid has just the known digits and those that the ways left settle.
pub spec fn has_rest_settled(
  crossword: Crossword,
  known: Sheet,
  strikes: Strikes,
  tickets: [Ticket],
  grid: [Digit?],
) -> Bool {
  opaque

  grid.size == known.grid.size and every square: Square {
    every digit: Digit {
      (digit_in(grid, square) == digit)
        == (digit_in(known.grid, square) == digit
          or rest_settle(crossword, known, strikes, tickets, square, digit))
    }
  }
}

// Whether this solution's number for a ticket is struck.
pub spec fn strikes_truth(
  strikes: Strikes,
  solution: [Digit?],
  crossword: Crossword,
  ticket: Ticket,
) -> Bool {
  ticket < crossword.clues.size
    and number_in(solution, crossword.layout.entries[ticket]) is some(number)
    and strikes.has(ticket, number)
}
