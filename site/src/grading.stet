// Makes sure that a hard step is really needed. The solver only takes steps that have a few ways,
// but a person can also see a digit in a long list, such as the 1 that starts the sum of two
// shorter numbers. So this looks at every smaller group, however many ways it has.
import ./arithmetic { Digit, Number }
import ./clue { Ticket }
import ./crossword { Crossword, digit_at }
import ./fitting { Sheet }
import ./solver

// The search stops after this many tries. That only costs the setter another draft.
const patience = 20_000

// True only if no `width` tickets, taken together, settle any empty square.
pub fn is_stuck(crossword: Crossword, grid: [Digit?], answer: [Digit?], width: Size) -> Bool {
  open = solver.open_tickets(crossword, grid)
  var search = Search { crossword, sheet: Sheet.of(crossword, grid), answer }

  // A group settles all that a part of it does, so only the largest groups need a look.
  for ticket in open {
    numbers = search.numbers_for(search.sheet, ticket)
    others = open.filter(other => other != ticket)
    for rest in groups_of(min(width - 1, others.size), others) {
      if not search.doubts_every_square(ticket, numbers, rest) { return false }
    }
  }

  true
}

type Search { crossword: read Crossword, sheet: Sheet, answer: [Digit?], tries: Int = 0 }

// Whether each of the ticket's empty squares differs from the answer in some way to fill the group.
fn Search.doubts_every_square(
  edit self,
  ticket: Ticket,
  numbers: [Number],
  rest: [Ticket],
) -> Bool {
  entry = @crossword.layout.entries[ticket]
  var undoubted = List.filled_by(entry.length(), at => at)
  undoubted.retain(at => @sheet.grid[entry.squares[at]] is none)
  truth = entry.squares.map(square => @answer[square])
  for number in numbers {
    if @tries > patience { break }
    if undoubted.all(at => truth[at] == digit_at(entry, at, number)) { continue }
    if not @can_fill(@sheet.supposing(@crossword, ticket, number), rest) { continue }
    undoubted.retain(at => truth[at] == digit_at(entry, at, number))
    if undoubted.is_empty() { return true }
  }

  false
}

// True only if there's a way to fill these tickets.
fn Search.can_fill(edit self, sheet: Sheet, tickets: [Ticket]) -> Bool {
  if tickets.is_empty() { return true }
  @tries += 1
  if @tries > patience { return false }
  if tickets.any(it => fitting.fitting(@crossword, sheet, it, limit: 0) is not none) {
    return false
  }

  if tickets.size == 1 { return true }

  // A short list is the quickest to go through.
  ticket = tickets.first_where(it => fitting.fitting(@crossword, sheet, it, limit: 10) is not none)
    else tickets[0]
  rest = tickets.filter(other => other != ticket)
  for number in @numbers_for(sheet, ticket) {
    if @can_fill(sheet.supposing(@crossword, ticket, number), rest) { return true }
  }

  false
}

fn Search.numbers_for(self, sheet: Sheet, ticket: Ticket) -> List<Number> {
  fitting.fitting(@crossword, sheet, ticket) else panic("no entry has over 9,000 numbers")
}

pub fn groups_of(size: Int, tickets: [Ticket]) -> List<List<Ticket>> {
  if size == 0 { return [[]] }
  var groups = List<List<Ticket>>()
  for at, ticket in tickets {
    for rest in groups_of(size - 1, tickets[at + 1..]) { groups.push([ticket] + rest) }
  }

  groups
}
