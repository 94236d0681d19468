// Finds the easiest step, and so works a crossword as a person could.
import ./arithmetic { Digit, Number }
import ./clue { Ticket }
import ./crossword { Crossword, Grid, digit_in, solves }
import ./filling { are_same_group, has_at_most, is_way, settles }
import ./fitting { Sheet, is_part_of }
import ./layout { Square }
import ./step { Step, most_ways, stays_short }
import ./ways { Ways }

part proofs/solver

// Whether a step can consider these tickets in this order: they're unfinished, and never have many
// ways.
pub spec fn can_consider(crossword: Crossword, known: Sheet, order: [Ticket]) -> Bool {
  order.all_distinct(it => it)
    and (every ticket in order {
      ticket < crossword.clues.size and clue.known(known.numbers, ticket) is none
    })
    and stays_short(crossword, known, order)
}

// Whether these tickets have a way, and settle a square that's empty.
pub spec fn fill_a_square(crossword: Crossword, known: Sheet, tickets: [Ticket]) -> Bool {
  (any way: List<Number?> { is_way(crossword, known, tickets, way) }) and any square: Square {
    any digit: Digit {
      digit_in(known.grid, square) is none and settles(crossword, known, tickets, square, digit)
    }
  }
}

// The step with the fewest tickets that fills a square, or none if it needs over `widest`.
pub fn easiest_step(crossword: Crossword, grid: [Digit?], widest: Size) -> Step? {
  spec known = Sheet.of(crossword, grid)
  claim if result is some(step) {
    step.before == grid
      and step.is_exact(crossword)
      and step.tickets.size <= widest
      and can_consider(crossword, known, step.tickets)
      and fill_a_square(crossword, known, step.tickets)
  }

  // No group is missed, in any order.
  claim every order: List<Ticket> {
    if 0 < order.size <= widest
        and can_consider(crossword, known, order)
        and fill_a_square(crossword, known, order) {
      result is some(step) and step.tickets.size <= order.size
    }
  }

  claim every solution: Grid {
    if result is some(step) and solves(solution, crossword) and is_part_of(grid, solution) {
      is_part_of(step.after, solution)
    }
  }

  open = open_tickets(crossword, grid)
  var level: List<Ways> = [Ways.start(crossword, grid)]
  for size in 0..widest {
    // Each level has every group of its size that stays short, and no smaller one fills a square.
    invariant is_level(crossword, known, level, size)
    invariant every order: List<Ticket> {
      if 0 < order.size <= size and can_consider(crossword, known, order) {
        not fill_a_square(crossword, known, order)
      }
    }

    spec narrower = level
    level = widened(crossword, level, open)
    proof the_next_level(crossword, known, open, narrower, level, size)
    proof a_level_has_every_step(crossword, known, level, size + 1)
    if most_telling(level, grid) is some(tickets) { return Step.of(crossword, grid, tickets) }
  }

  none
}

// Whether a step starts from digits that are right, and has a square to fill.
pub spec fn starts_rightly(step: Step, crossword: Crossword) -> Bool {
  (every ticket in step.tickets { ticket < crossword.clues.size })
    and fill_a_square(crossword, Sheet.of(crossword, step.before), step.tickets)
    and every solution: Grid {
      if solves(solution, crossword) { is_part_of(step.before, solution) }
    }
}

// The steps from an empty grid, as far as they go.
pub fn work_through(crossword: Crossword, widest: Size) -> List<Step> {
  claim every step in result { starts_rightly(step, crossword) }

  var steps = List<Step>(), grid = crossword.blank()
  while easiest_step(crossword, grid, widest) is some(next) {
    invariant every solution: Grid {
      if solves(solution, crossword) { is_part_of(grid, solution) }
    }

    grid = next.after
    steps.push(next)
  }

  steps
}

pub fn open_tickets(crossword: Crossword, grid: [Digit?]) -> List<Ticket> {
  claim every ticket: Ticket {
    result.has(ticket)
      == (ticket < crossword.clues.size and crossword.numbers_in(grid)[ticket] is none)
  }

  numbers = crossword.numbers_in(grid)
  crossword.layout.tickets().filter(ticket => numbers[ticket] is none)
}

// Each group that has one more ticket than a group of this level, and still has few ways.
fn widened(crossword: Crossword, level: [Ways], open: [Ticket]) -> List<Ways> {
  claim every known: Sheet {
    if are_exact(crossword, known, level) {
      (every group in result { is_widened(crossword, known, level, open, group) })
        and loses_no_group(crossword, known, level, open, result)
    }
  }

  // A group is only tried once. If it has too many ways in one order, it has in all of them.
  var wider = List<Ways>(), seen = Set<List<Ticket>>()
  for done, group in level {
    invariant accounts_for(crossword, level, open, seen, wider)
    invariant every earlier in level[..done] {
      every ticket in open { is_seen(seen, earlier.tickets, ticket) }
    }

    for at, ticket in open {
      invariant accounts_for(crossword, level, open, seen, wider)
      invariant every earlier in level[..done] {
        every other in open { is_seen(seen, earlier.tickets, other) }
      }

      invariant every other in open[..at] { is_seen(seen, group.tickets, other) }

      if group.tickets.has(ticket) { continue }
      members = (copy group.tickets + [ticket]).sorted()
      prove are_same_group(members, group.tickets + [ticket])
      prove every known: Sheet {
        has_at_most(crossword, known, members, most_ways)
          == has_at_most(crossword, known, group.tickets + [ticket], most_ways)
      } by {
        filling.order_is_ignored(crossword, known, members, group.tickets + [ticket], most_ways)
      }

      if seen.has(members) { continue }
      seen.add(members)
      wider.push(group.adding(crossword, ticket, most_ways) else continue)
    }
  }

  proof the_seen_are_kept(crossword, level, open, seen, wider)
  wider
}

// Of the groups that fill a square, the one with the fewest ways, and then the most squares.
fn most_telling(level: [Ways], grid: [Digit?]) -> List<Ticket>? {
  claim match result {
    some(tickets) => any group in level { group.tickets == tickets and is_telling(group, grid) }
    none => every group in level { not is_telling(group, grid) }
  }

  var best: (Int, Int, List<Ticket>)? = none
  for group in level {
    filled = step.newly_filled(grid, group.agreed() else continue).size
    rank = (Int(group.sheets.size), -filled, group.tickets)
    if filled > 0 and rank <= (best else rank) { best = rank }
  }

  best.map(it => it.2)
}
