// "Keep only these", which turns a table of ways into strikes.
import ./arithmetic { Digit, Number }
import ./clue { Ticket }
import ./crossword { Crossword, Grid, solves }
import ./fitting { Sheet, fits, is_part_of }
import ./listing { list_ways }
import ./sparing { strikes_truth }
import ./strikes { Strikes }
import ./ways { Ways }

// Adds a strike for each number that fits one of these tickets, but that no way gives it.
pub fn keeping_only(crossword: Crossword, grid: [Digit?], strikes: Strikes, ways: Ways) -> Strikes {
  require every ticket in ways.tickets { ticket < crossword.clues.size }
  claim every ticket: Ticket {
    every number: Number {
      result.has(ticket, number)
        == (strikes.has(ticket, number)
          or (ways.tickets.has(ticket) and is_left_out(crossword, grid, ways, ticket, number)))
    }
  }

  var kept = copy strikes
  for ticket in ways.tickets {
    numbers = listing.numbers_left(crossword, grid, strikes, ticket)
    kept.strike(
      ticket,
      numbers.filter(number => ways.sheets.all(sheet => sheet.numbers[ticket] != number)),
    )
  }

  kept
}

spec fn is_left_out(
  crossword: Crossword,
  grid: [Digit?],
  ways: Ways,
  ticket: Ticket,
  number: Number,
) -> Bool {
  ticket < crossword.clues.size
    and fits(crossword, Sheet.of(crossword, grid), ticket, number)
    and every sheet in ways.sheets { clue.known(sheet.numbers, ticket) != number }
}

// The harm that it could do is to strike the right answer, for a player who has made no mistake.
pub proof fn it_spares_the_truth(
  crossword: Crossword,
  solution: Grid,
  grid: Grid,
  strikes: Strikes,
  tickets: [Ticket],
) {
  require solves(solution, crossword) and is_part_of(grid, solution)
  require every ticket: Ticket { not strikes_truth(strikes, solution, crossword, ticket) }
  require every ticket in tickets { ticket < crossword.clues.size }
  claim if list_ways(crossword, grid, strikes, tickets) is :every_way(ways) {
    every ticket: Ticket {
      not strikes_truth(keeping_only(crossword, grid, strikes, ways), solution, crossword, ticket)
    }
  }
}
