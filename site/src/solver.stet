// Finds the easiest step, and so works a crossword as a person could. It only proposes: each step
// is taken again by Step.of, which is proved.
import ./arithmetic { Digit }
import ./clue { Ticket }
import ./crossword { Crossword, Grid, solves }
import ./fitting { is_part_of }
import ./step { Step, most_ways }
import ./ways { Ways }

// The step with the fewest tickets that fills a square, or none if it needs over `widest`.
pub fn easiest_step(crossword: Crossword, grid: [Digit?], widest: Size) -> Step? {
  claim every solution: Grid {
    if result is some(step) and solves(solution, crossword) and is_part_of(grid, solution) {
      is_part_of(step.after, solution)
    }
  }

  open = open_tickets(crossword, grid)
  var level: List<Ways> = [Ways.start(crossword, grid)]
  for _ in 0..widest {
    level = widened(crossword, level, open)
    if most_telling(level, grid) is some(tickets) { return Step.of(crossword, grid, tickets) }
  }

  none
}

// The steps from an empty grid, as far as they go.
pub fn work_through(crossword: Crossword, widest: Size) -> List<Step> {
  var steps = List<Step>(), grid = crossword.blank()
  while easiest_step(crossword, grid, widest) is some(next) {
    grid = next.after
    steps.push(next)
  }

  steps
}

pub fn open_tickets(crossword: Crossword, grid: [Digit?]) -> List<Ticket> {
  claim every ticket: Ticket {
    result.has(ticket)
      == (ticket < crossword.clues.size and crossword.numbers_in(grid)[ticket] is none)
  }

  numbers = crossword.numbers_in(grid)
  crossword.layout.tickets().filter(ticket => numbers[ticket] is none)
}

// Each group that has one more ticket than a group of this level, and still has few ways.
fn widened(crossword: Crossword, level: [Ways], open: [Ticket]) -> List<Ways> {
  var wider = List<Ways>(), seen = Set<List<Ticket>>()
  for group in level {
    for ticket in open {
      if group.tickets.has(ticket) { continue }
      members = (copy group.tickets + [ticket]).sorted()
      if seen.has(members) { continue }
      seen.add(members)
      wider.push(group.adding(crossword, ticket, most_ways) else continue)
    }
  }

  wider
}

// Of the groups that fill a square, the one with the fewest ways, and then the most squares.
fn most_telling(level: [Ways], grid: [Digit?]) -> List<Ticket>? {
  var best: (Int, Int, List<Ticket>)? = none
  for group in level {
    filled = step.newly_filled(grid, group.agreed() else continue).size
    rank = (Int(group.sheets.size), -filled, group.tickets)
    if filled > 0 and rank <= (best else rank) { best = rank }
  }

  best.map(it => it.2)
}
