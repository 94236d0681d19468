// "Keep only these", which turns a table of ways into strikes.
import ./arithmetic { Digit, Number }
import ./clue { Ticket }
import ./crossword { Crossword, Grid, solves }
import ./deducing
import ./filling { are_alike }
import ./fitting { Sheet, fits, is_part_of }
import ./listing
import ./notes { Notes }
import ./sparing { strikes_truth }
import ./strikes { Strikes }
import ./ways { Ways }

// Adds a strike for each number that fits one of these tickets, but that no way gives it.
pub fn keeping_only(crossword: Crossword, grid: [Digit?], strikes: Strikes, ways: Ways) -> Strikes {
  require every ticket in ways.tickets { ticket < crossword.clues.size }
  claim every ticket: Ticket {
    every number: Number {
      result.has(ticket, number)
        == (strikes.has(ticket, number)
          or (ways.tickets.has(ticket) and is_left_out(crossword, grid, ways, ticket, number)))
    }
  }

  // The harm that it could do is to strike the right answer, for a player who has made no mistake.
  claim every solution: Grid {
    if ways.is_all_left(crossword, Sheet.of(crossword, grid), Notes { strikes })
        and solves(solution, crossword)
        and is_part_of(grid, solution)
        and every ticket: Ticket { not strikes_truth(strikes, solution, crossword, ticket) } {
      every ticket: Ticket { not strikes_truth(result, solution, crossword, ticket) }
    }
  } by {
    the_truth_is_listed(crossword, solution, grid, strikes, ways)
  }

  notes = Notes { strikes }
  var kept = copy strikes
  for ticket in ways.tickets {
    numbers = listing.numbers_left(crossword, grid, notes, ticket)
    kept.strike(
      ticket,
      numbers.filter(number => ways.sheets.all(sheet => sheet.numbers[ticket] != number)),
    )
  }

  kept
}

spec fn is_left_out(
  crossword: Crossword,
  grid: [Digit?],
  ways: Ways,
  ticket: Ticket,
  number: Number,
) -> Bool {
  ticket < crossword.clues.size
    and fits(crossword, Sheet.of(crossword, grid), ticket, number)
    and every sheet in ways.sheets { clue.known(sheet.numbers, ticket) != number }
}

// The solution's own numbers are a way, and one that's left, so the table has it.
proof fn the_truth_is_listed(
  crossword: Crossword,
  solution: Grid,
  grid: Grid,
  strikes: Strikes,
  ways: Ways,
) {
  require solves(solution, crossword) and is_part_of(grid, solution)
  require ways.is_all_left(crossword, Sheet.of(crossword, grid), Notes { strikes })
  require every ticket: Ticket { not strikes_truth(strikes, solution, crossword, ticket) }
  claim any sheet in ways.sheets {
    are_alike(ways.tickets, sheet.numbers, crossword.numbers_in(solution))
  }

  unfold ways.is_all_left(crossword, Sheet.of(crossword, grid), Notes { strikes })
  deducing.the_answer_is_a_way(crossword, solution, grid, ways.tickets)
}
