// Makes sure that a hard step is really needed. The solver only takes steps that have a few ways,
// but a person can also see a digit in a long list, such as the 1 that starts the sum of two
// shorter numbers. So this looks at every smaller group, however many ways it has.
import ./arithmetic { Digit, Number }
import ./clue { Ticket, with_number }
import ./crossword { Crossword, Grid, digit_at, digit_in, solves }
import ./deducing { nothing_is_settled }
import ./filling { is_way, settles }
import ./fitting { Sheet, adds, fits, is_part_of }
import ./layout { Square }
import ./solver

part proofs/grading

// The search stops after this many tries. That only costs the setter another draft.
const patience = 20_000

// True only if no `width` tickets, taken together, settle any empty square.
pub fn is_stuck(crossword: Crossword, grid: [Digit?], answer: [Digit?], width: Size) -> Bool {
  require width > 0
  claim if result and solves(answer, crossword) and is_part_of(grid, answer) {
    nothing_is_settled(crossword, grid, width)
  }

  open = solver.open_tickets(crossword, grid)
  var search = Search { crossword, sheet: Sheet.of(crossword, grid), answer }

  // A group settles all that a part of it does, so only the largest groups need a look.
  spec known = search.sheet
  for done, ticket in open {
    invariant every earlier in open[..done] {
      is_always_in_doubt(crossword, known, answer, earlier, open, width)
    }

    numbers = search.numbers_for(search.sheet, ticket)
    others = open.filter(other => other != ticket)
    groups = groups_of(min(width - 1, others.size), others)
    for rest in groups {
      if not search.doubts_every_square(ticket, numbers, rest) { return false }
    }

    proof the_largest_groups_do(crossword, known, answer, ticket, open, others, groups, width)
  }

  proof doubt_leaves_nothing_settled(crossword, answer, grid, open, width)
  true
}

type Search { crossword: read Crossword, sheet: Sheet, answer: [Digit?], tries: Int = 0 }

// Whether each of the ticket's empty squares differs from the answer in some way to fill the group.
fn Search.doubts_every_square(
  edit self,
  ticket: Ticket,
  numbers: [Number],
  rest: [Ticket],
) -> Bool {
  proved require ticket < @crossword.clues.size and @sheet.numbers.size == @crossword.clues.size
  proved require not rest.has(ticket) and every other in rest { other < @crossword.clues.size }
  proved require every number in numbers { fits(@crossword, @sheet, ticket, number) }
  claim if result { is_in_doubt(@crossword, @sheet, @answer, ticket, rest) }

  entry = @crossword.layout.entries[ticket]
  var undoubted = List.filled_by(entry.length(), at => at)
  undoubted.retain(at => @sheet.grid[entry.squares[at]] is none)
  truth = entry.squares.map(square => @answer[square])
  for number in numbers {
    invariant every at, square in entry.squares {
      undoubted.has(at) or is_square_in_doubt(@crossword, @sheet, @answer, [ticket] + rest, square)
    }

    if @tries > patience { break }
    if undoubted.all(at => truth[at] == digit_at(entry, at, number)) { continue }
    next = @sheet.supposing(@crossword, ticket, number)
    if not @can_fill(next, rest) { continue }
    proof another_digit_is_a_doubt(@crossword, @sheet, next, @answer, ticket, number, rest)
    undoubted.retain(at => truth[at] == digit_at(entry, at, number))
    if undoubted.is_empty() { return true }
  }

  false
}

// True only if there's a way to fill these tickets.
fn Search.can_fill(edit self, sheet: Sheet, tickets: [Ticket]) -> Bool {
  proved require sheet.numbers.size == @crossword.clues.size
  proved require every ticket in tickets { ticket < @crossword.clues.size }
  claim if result { has_a_way(@crossword, sheet, tickets) }

  if tickets.is_empty() { return true }
  @tries += 1
  if @tries > patience { return false }
  if tickets.any(it => fitting.fitting(@crossword, sheet, it, limit: 0) is not none) {
    return false
  }

  if tickets.size == 1 {
    proof a_number_is_a_way(@crossword, sheet, tickets)
    return true
  }

  // A short list is the quickest to go through.
  ticket = tickets.first_where(it => fitting.fitting(@crossword, sheet, it, limit: 10) is not none)
    else tickets[0]
  rest = tickets.filter(other => other != ticket)
  for number in @numbers_for(sheet, ticket) {
    next = sheet.supposing(@crossword, ticket, number)
    if @can_fill(next, rest) {
      proof the_rest_make_a_way(@crossword, sheet, next, ticket, number, tickets, rest)
      return true
    }
  }

  false
}

fn Search.numbers_for(self, sheet: Sheet, ticket: Ticket) -> List<Number> {
  fitting.fitting(@crossword, sheet, ticket) else panic("no entry has over 9,000 numbers")
}

pub fn groups_of(size: Int, tickets: [Ticket]) -> List<List<Ticket>> {
  claim every group in result {
    every ticket in group { tickets.has(ticket) }
  }

  // Any smaller group is part of one of these.
  claim every wanted: List<Ticket> {
    if 0 <= size <= tickets.size and (wanted.size <= size or size == tickets.size) {
      any group in result { takes_in(group, wanted, tickets) }
    }
  }

  if size == 0 { return [[]] }
  var groups = List<List<Ticket>>()
  for at, ticket in tickets {
    // The group that takes in some tickets starts at the first of them, or as late as one can.
    invariant every wanted: List<Ticket> {
      if 0 <= size <= tickets.size and (wanted.size <= size or size == tickets.size) {
        (any group in groups { takes_in(group, wanted, tickets) })
          or (at + size <= tickets.size
            and (at == 0 or every passed in tickets[..at] { not wanted.has(passed) }))
      }
    }

    rests = groups_of(size - 1, tickets[at + 1..])
    more = rests.map(rest => [ticket] + rest)
    prove every wanted: List<Ticket> {
      if 0 < size
          and at + size <= tickets.size
          and (every passed in tickets[..at] { not wanted.has(passed) })
          and ((wanted.has(ticket) and wanted.size <= size) or at + size == tickets.size) {
        any group in more { takes_in(group, wanted, tickets) }
      }
    } by {
      fewer = wanted.filter(other => other != ticket)
      prove any rest in rests { takes_in(rest, fewer, tickets[at + 1..]) }
    }

    groups.append(more)
  }

  groups
}
