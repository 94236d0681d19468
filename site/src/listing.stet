// Lists the ways to fill the tickets that the player has put together. A step of the solver gives
// up as soon as some of its tickets have many ways, but here only the ways to fill them all count.
import ./arithmetic { Digit, Number }
import ./clue { Ticket }
import ./crossword { Crossword, Grid, number_in, solves }
import ./filling { is_way, misses_none, shows }
import ./fitting { Sheet, has_number, is_part_of, leads_to }
import ./layout { Square }
import ./leaving {
  are_highlights, are_left, are_numbers_left, is_way_left, misses_none_left, rules_out_truth,
}
import ./notes { Notes }
import ./step
import ./ways { Ways, covers }

// Work is counted in numbers tried, and this many take under a second in a browser.
const patience = 21_000_000
const tries_at_first = 10_000

// Starting a list takes about as long as trying this many numbers.
const tries_for_a_list = 50

pub type Listing = every_way(Ways) | too_many | gave_up

// One ticket's list. Its numbers fit the digits and agree with the maybes, and those that aren't
// struck are left.
pub data TicketList { numbers: List<Number>, left: List<Number>, highlighted: List<Square> }

// One ticket has few enough numbers that they're always listed.
pub fn list_alone(
  crossword: Crossword,
  grid: [Digit?],
  notes: Notes,
  ticket: Ticket,
) -> TicketList {
  require ticket < crossword.clues.size
  spec known = Sheet.of(crossword, grid)

  claim are_numbers_left(crossword, known, Notes { maybes: notes.maybes }, ticket, result.numbers)
  claim are_numbers_left(crossword, known, notes, ticket, result.left)
  claim if result.left.is_empty() {
    result.highlighted.is_empty()
  } else {
    are_highlights(crossword, known, notes, [ticket], result.highlighted)
  }

  sheet = Sheet.of(crossword, grid)
  numbers = left_on_sheet(crossword, sheet, Notes { maybes: notes.maybes }, ticket)
  left = numbers.filter(number => not notes.strikes.has(ticket, number))
  sheets = left.map(number => sheet.supposing(crossword, ticket, number))
  alone = Ways { tickets: [ticket], sheets }
  proof ways.a_way_for_each_number(crossword, known, notes, ticket, left, alone)
  TicketList { numbers, left, highlighted: highlighted(alone, grid) }
}

// The numbers that fit a ticket, aren't struck for it and agree with the maybes, from the smallest
// up.
pub fn numbers_left(
  crossword: Crossword,
  grid: [Digit?],
  notes: Notes,
  ticket: Ticket,
) -> List<Number> {
  require ticket < crossword.clues.size
  claim are_numbers_left(crossword, Sheet.of(crossword, grid), notes, ticket, result)

  left_on_sheet(crossword, Sheet.of(crossword, grid), notes, ticket)
}

fn left_on_sheet(crossword: Crossword, sheet: Sheet, notes: Notes, ticket: Ticket) -> List<Number> {
  require ticket < crossword.clues.size and ticket < sheet.numbers.size
  claim are_numbers_left(crossword, sheet, notes, ticket, result)

  var numbers =
    fitting.fitting(crossword, sheet, ticket) else panic("no entry has over 9,000 numbers")
  numbers.retain(number => notes.is_left(crossword, ticket, number))
  numbers
}

// The squares to highlight in a list of ways: those that are empty, and the same in all of them.
pub fn highlighted(ways: Ways, grid: [Digit?]) -> List<Square> {
  claim every crossword: Crossword {
    every notes: Notes {
      known = Sheet.of(crossword, grid)
      if ways.is_all_left(crossword, known, notes) and not ways.sheets.is_empty() {
        are_highlights(crossword, known, notes, ways.tickets, result)
      }
    }
  }

  step.newly_filled(grid, ways.agreed() else return [])
}

// The page lists up to 200 ways, and only "Keep only these" asks for more.
pub fn list_ways(
  crossword: Crossword,
  grid: [Digit?],
  notes: Notes,
  tickets: [Ticket],
  most: Size = 200,
) -> Listing {
  require every ticket in tickets { ticket < crossword.clues.size }
  spec known = Sheet.of(crossword, grid)

  // A table has every way that's left, once each, and no other.
  claim if result is :every_way(ways) {
    ways.tickets == tickets
      and ways.sheets.size <= most
      and are_left(crossword, known, notes, tickets, ways.sheets)
      and misses_none_left(crossword, known, notes, tickets, ways.sheets)
      and ways.is_all_left(crossword, known, notes)
  }

  // If these tickets have no strikes and no maybes, that's every way.
  claim if result is :every_way(ways)
      and not notes.have_maybes(crossword, tickets)
      and every ticket in tickets { not notes.strikes.has_any(ticket) } {
    misses_none(crossword, known, tickets, ways.sheets) and ways.is_exact(crossword, known)
  }

  // When it says that there are too many, there really are more left than that.
  claim if result is :too_many {
    any sheets: List<Sheet> {
      sheets.size > most and are_left(crossword, known, notes, tickets, sheets)
    }
  }

  // While the digits are right and no true number of theirs is struck or goes against a maybe, a
  // table has the true way, so it never says that nothing is left.
  claim every solution: Grid {
    if result is :every_way(ways)
        and solves(solution, crossword)
        and is_part_of(grid, solution)
        and every ticket in tickets { not rules_out_truth(notes, solution, crossword, ticket) } {
      covers(ways.sheets, solution, crossword)
    }
  }

  // Two tickets always get the exact answer.
  claim if result is :gave_up { tickets.size > 2 }

  // A ticket that's already written is tried like any other.
  var start = Sheet.of(crossword, grid)
  for ticket, edit number in start.numbers {
    if tickets.has(ticket) { number = none }
  }

  // One order can take a thousand times as long as another, and it's hard to tell which. So they
  // take turns, which get longer until one finishes.
  orders = orders_of(tickets)
  var turn = tries_at_first, spent = 0
  loop {
    for order in orders {
      spent += turn
      if tickets.size > 2 and spent > patience { return :gave_up }
      var tries_left = turn
      sheets = search(crossword, start, notes, order, most, edit tries_left) else continue
      prove every way: List<Number?> {
        is_way(crossword, start, order, way) == is_way(crossword, known, tickets, way)
      }

      prove every way: List<Number?> {
        is_way_left(crossword, notes, order, way) == is_way_left(crossword, notes, tickets, way)
      }

      if sheets.size > most { return :too_many }
      return :every_way(Ways { tickets: tickets.list(), sheets })
    }

    turn *= 4
  }
}

// The ways left to fill these tickets, tried in this order, until it has found more than `enough`.
// It's none if the tries run out first.
fn search(
  crossword: Crossword,
  sheet: Sheet,
  notes: Notes,
  order: [Ticket],
  enough: Size,
  edit tries_left: Int,
) -> List<Sheet>? {
  require sheet.numbers.size == crossword.clues.size
  proved require order.all_distinct(it => it)
  require every ticket in order {
    ticket < crossword.clues.size and sheet.numbers[ticket] is none
  }

  claim if result is some(sheets) {
    are_left(crossword, sheet, notes, order, sheets)
      and (every way in sheets { shows(crossword, sheet, order, way) })
      and (sheets.size > enough or misses_none_left(crossword, sheet, notes, order, sheets))
  }

  claim every solution: Grid {
    if result is some(sheets)
        and solves(solution, crossword)
        and leads_to(sheet, solution, crossword)
        and every it in order { not rules_out_truth(notes, solution, crossword, it) } {
      sheets.size > enough or covers(sheets, solution, crossword)
    }
  }

  ticket = order.first() else return [copy sheet]
  tries_left -= tries_for_a_list + fitting.most_tries(crossword, sheet, ticket)
  if tries_left < 0 { return none }

  numbers = left_on_sheet(crossword, sheet, notes, ticket)
  prove every way: List<Number?> {
    if is_way(crossword, sheet, order, way) and is_way_left(crossword, notes, order, way) {
      any number in numbers { way[ticket] == number }
    }
  } by {
    filling.a_way_fits(crossword, sheet, ticket, order, way)
  }

  prove every solution: Grid {
    if solves(solution, crossword)
        and leads_to(sheet, solution, crossword)
        and not rules_out_truth(notes, solution, crossword, ticket) {
      any number in numbers { has_number(solution, crossword, ticket, number) }
    }
  } by {
    if number_in(solution, crossword.layout.entries[ticket]) is some(number) {
      fitting.the_true_number_fits(crossword, sheet, solution, ticket, number)
    }
  }

  var found = List<Sheet>()
  for at, number in numbers {
    invariant found.size <= enough and are_left(crossword, sheet, notes, order, found)
    invariant every way in found { shows(crossword, sheet, order, way) }
    invariant every way in found {
      any tried in numbers[..at] { way.numbers[ticket] == tried }
    }

    invariant every way: List<Number?> {
      if is_way(crossword, sheet, order, way)
          and is_way_left(crossword, notes, order, way)
          and any tried in numbers[..at] { way[ticket] == tried } {
        any listed in found { listed.numbers == way }
      }
    }

    invariant every solution: Grid {
      if solves(solution, crossword)
          and leads_to(sheet, solution, crossword)
          and (every it in order { not rules_out_truth(notes, solution, crossword, it) })
          and any tried in numbers[..at] { has_number(solution, crossword, ticket, tried) } {
        covers(found, solution, crossword)
      }
    }

    next = sheet.supposing(crossword, ticket, number)
    prove every way: List<Number?> {
      is_way(crossword, next, order[1..], way)
        == (is_way(crossword, sheet, order, way) and way[ticket] == number)
    } by {
      filling.a_way_goes_on(crossword, sheet, next, ticket, number, order, order[1..], way)
      filling.a_way_goes_back(crossword, sheet, next, ticket, number, order, order[1..], way)
    }

    prove every way: Sheet {
      if is_way(crossword, next, order[1..], way.numbers)
          and shows(crossword, next, order[1..], way) {
        shows(crossword, sheet, order, way)
      }
    } by {
      filling.a_sheet_goes_back(crossword, sheet, next, ticket, number, order, order[1..], way)
    }

    found.append(
      try search(crossword, next, notes, order[1..], enough - found.size, edit tries_left)
    )
    if found.size > enough { return found }
  }

  found
}

fn orders_of(tickets: [Ticket]) -> List<List<Ticket>> {
  claim every order in result {
    order.all_distinct(it => it)
      and every ticket: Ticket { order.has(ticket) == tickets.has(ticket) }
  }

  if tickets.is_empty() { return [[]] }
  var orders = List<List<Ticket>>()
  for first in tickets {
    for rest in orders_of(tickets.filter(other => other != first)) { orders.push([first] + rest) }
  }

  orders
}
