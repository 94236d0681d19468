// What the lists go by, beside the player's digits.
import ./arithmetic { Number }
import ./clue { Ticket }
import ./crossword { Crossword }
import ./maybes { Maybes }
import ./strikes { Strikes }

pub data Notes { strikes: Strikes = Strikes(), maybes: Maybes = Maybes {} }

// A number is left if it isn't struck for its ticket, and agrees with the maybes in its squares.
// The claims use leaving.is_left, which says that separately, so that one slip can't change both.
pub fn Notes.is_left(self, crossword: Crossword, ticket: Ticket, number: Number) -> Bool {
  require ticket < crossword.clues.size

  not @strikes.has(ticket, number) and @maybes.agree_with(crossword.layout.entries[ticket], number)
}

// Whether any of these tickets has maybes in use.
pub fn Notes.have_maybes(self, crossword: Crossword, tickets: [Ticket]) -> Bool {
  require every ticket in tickets { ticket < crossword.clues.size }
  claim result == any ticket in tickets {
    any square in crossword.layout.entries[ticket].squares { @maybes.limit(square) }
  }

  tickets.any(ticket => @maybes.bear_on(crossword.layout.entries[ticket]))
}
