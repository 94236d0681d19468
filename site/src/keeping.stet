// "Keep only these", which turns a table of ways into strikes.
import ./arithmetic { Digit, Number }
import ./clue { Ticket }
import ./crossword { Crossword, Grid, solves }
import ./deducing
import ./filling { are_alike }
import ./fitting { Sheet, fits, is_part_of }
import ./leaving { is_left, strikes_truth }
import ./listing
import ./notes { Notes }
import ./strikes { Strikes }
import ./ways { Ways }

// In a browser, looking for this many ways takes a second or two at the worst.
const most_checked = 10_000

// The strikes after a press beside this table. A wrong maybe can keep the true way out of it, so
// where there are maybes this goes by the ways without them. It's none if those can't be listed.
pub fn keeping_only(crossword: Crossword, grid: [Digit?], notes: Notes, shown: Ways) -> Strikes? {
  require every ticket in shown.tickets { ticket < crossword.clues.size }
  spec known = Sheet.of(crossword, grid)

  claim if not notes.have_maybes(crossword, shown.tickets) {
    result is some(kept) and strikes_all_but(crossword, grid, notes, shown, kept)
  }

  claim if result is some(kept) and shown.is_all_left(crossword, known, notes) {
    any ways: Ways {
      ways.tickets == shown.tickets
        and ways.is_all_left(crossword, known, Notes { strikes: notes.strikes })
        and strikes_all_but(crossword, grid, notes, ways, kept)
    }
  }

  // The harm that it could do is to strike the right answer, for a player whose digits and strikes
  // are right. Their maybes needn't be.
  claim every solution: Grid {
    if result is some(kept)
        and shown.is_all_left(crossword, known, notes)
        and solves(solution, crossword)
        and is_part_of(grid, solution)
        and every ticket: Ticket {
          not strikes_truth(notes.strikes, solution, crossword, ticket)
        } {
      every ticket: Ticket { not strikes_truth(kept, solution, crossword, ticket) }
    }
  }

  if not notes.have_maybes(crossword, shown.tickets) {
    return striking_all_but(crossword, grid, notes, shown)
  }

  strikes_alone = Notes { strikes: notes.strikes }
  listed = listing.list_ways(crossword, grid, strikes_alone, shown.tickets, most: most_checked)
  :every_way(ways) = listed else return none
  striking_all_but(crossword, grid, notes, ways)
}

fn striking_all_but(crossword: Crossword, grid: [Digit?], notes: Notes, ways: Ways) -> Strikes {
  require every ticket in ways.tickets { ticket < crossword.clues.size }
  claim strikes_all_but(crossword, grid, notes, ways, result)
  claim every solution: Grid {
    if ways.is_all_left(crossword, Sheet.of(crossword, grid), Notes { strikes: notes.strikes })
        and solves(solution, crossword)
        and is_part_of(grid, solution)
        and every ticket: Ticket {
          not strikes_truth(notes.strikes, solution, crossword, ticket)
        } {
      every ticket: Ticket { not strikes_truth(result, solution, crossword, ticket) }
    }
  } by {
    the_truth_is_listed(crossword, solution, grid, notes.strikes, ways)
  }

  var kept = copy notes.strikes
  for at, ticket in ways.tickets {
    invariant every other: Ticket {
      every number: Number {
        kept.has(other, number)
          == (notes.strikes.has(other, number)
            or (ways.tickets[..at].has(other)
              and is_left(crossword, notes, other, number)
              and is_in_no_way(crossword, grid, ways, other, number)))
      }
    }

    given = Set.of(ways.sheets.map(sheet => sheet.numbers[ticket]))
    numbers = listing.numbers_left(crossword, grid, notes, ticket)
    kept.strike(ticket, numbers.filter(number => not given.has(number)))
  }

  kept
}

// Whether `kept` adds a strike for just the numbers that fit one of these tickets and agree with
// the maybes, but that no way gives it.
spec fn strikes_all_but(
  crossword: Crossword,
  grid: [Digit?],
  notes: Notes,
  ways: Ways,
  kept: Strikes,
) -> Bool {
  every ticket: Ticket {
    every number: Number {
      kept.has(ticket, number)
        == (notes.strikes.has(ticket, number)
          or (ways.tickets.has(ticket)
            and is_left(crossword, notes, ticket, number)
            and is_in_no_way(crossword, grid, ways, ticket, number)))
    }
  }
}

spec fn is_in_no_way(
  crossword: Crossword,
  grid: [Digit?],
  ways: Ways,
  ticket: Ticket,
  number: Number,
) -> Bool {
  ticket < crossword.clues.size
    and fits(crossword, Sheet.of(crossword, grid), ticket, number)
    and every sheet in ways.sheets { clue.known(sheet.numbers, ticket) != number }
}

// The solution's own numbers are a way, and one that's left, so the table has it.
proof fn the_truth_is_listed(
  crossword: Crossword,
  solution: Grid,
  grid: Grid,
  strikes: Strikes,
  ways: Ways,
) {
  require solves(solution, crossword) and is_part_of(grid, solution)
  require ways.is_all_left(crossword, Sheet.of(crossword, grid), Notes { strikes })
  require every ticket: Ticket { not strikes_truth(strikes, solution, crossword, ticket) }
  claim any sheet in ways.sheets {
    are_alike(ways.tickets, sheet.numbers, crossword.numbers_in(solution))
  }

  unfold ways.is_all_left(crossword, Sheet.of(crossword, grid), Notes { strikes })
  deducing.the_answer_is_a_way(crossword, solution, grid, ways.tickets)
}
