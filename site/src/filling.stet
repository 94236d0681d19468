// What it is to fill some tickets together. Nothing here runs: it's what the lists, the steps and
// the grades are proved against.
import ./arithmetic { Digit, Number }
import ./clue { Ticket, with_number }
import ./crossword { Crossword, digit_at, digit_in, spells }
import ./fitting { Sheet, adds, fits }
import ./layout { Entry, Square }

// What counts as a way, in whatever order the tickets come. Each of them gets a number that fits
// beside the others' and agrees with them where they cross, and no other ticket changes.
pub spec fn is_way(
  crossword: Crossword,
  known: Sheet,
  tickets: [Ticket],
  numbers: List<Number?>,
) -> Bool {
  entries = crossword.layout.entries
  numbers.size == entries.size
    and known.numbers.size == entries.size
    and every ticket, held in numbers {
      if tickets.has(ticket) {
        held is some(number)
          and fits(crossword, Sheet { grid: known.grid, numbers }, ticket, number)
          and every other, theirs in numbers {
            if tickets.has(other) and theirs is some(crossing) {
              agree(entries[ticket], number, entries[other], crossing)
            }
          }
      } else {
        held == known.numbers[ticket]
      }
    }
}

pub spec fn agree(entry: Entry, number: Number, other: Entry, theirs: Number) -> Bool {
  every at, square in entry.squares {
    every other_at, other_square in other.squares {
      square != other_square or digit_at(entry, at, number) == digit_at(other, other_at, theirs)
    }
  }
}

// Each sheet has a way, and no two have the same.
pub spec fn are_ways(
  crossword: Crossword,
  known: Sheet,
  tickets: [Ticket],
  sheets: [Sheet],
) -> Bool {
  every at, sheet in sheets {
    is_way(crossword, known, tickets, sheet.numbers)
      and every earlier in 0..at { sheets[earlier].numbers != sheet.numbers }
  }
}

pub spec fn misses_none(
  crossword: Crossword,
  known: Sheet,
  tickets: [Ticket],
  sheets: [Sheet],
) -> Bool {
  every numbers: List<Number?> {
    if is_way(crossword, known, tickets, numbers) {
      any sheet in sheets { sheet.numbers == numbers }
    }
  }
}

// Whether a table has a row for each way, once each and no others.
pub spec fn are_rows(
  crossword: Crossword,
  known: Sheet,
  tickets: [Ticket],
  rows: [List<Number>],
) -> Bool {
  opaque

  rows.all_distinct(row => row)
    and (every row in rows {
      any way: List<Number?> {
        is_way(crossword, known, tickets, way) and is_row(row, tickets, way)
      }
    })
    and every way: List<Number?> {
      if is_way(crossword, known, tickets, way) {
        any row in rows { is_row(row, tickets, way) }
      }
    }
}

pub spec fn is_row(row: [Number], tickets: [Ticket], way: [Number?]) -> Bool {
  row.size == tickets.size and every at, ticket in tickets { clue.known(way, ticket) == row[at] }
}

// Whether every way to fill these tickets puts this digit in this square.
pub spec fn settles(
  crossword: Crossword,
  known: Sheet,
  tickets: [Ticket],
  square: Square,
  digit: Digit,
) -> Bool {
  opaque

  every way: List<Number?> {
    if is_way(crossword, known, tickets, way) { puts(crossword, tickets, way, square, digit) }
  }
}

pub spec fn puts(
  crossword: Crossword,
  tickets: [Ticket],
  way: [Number?],
  square: Square,
  digit: Digit,
) -> Bool {
  entries = crossword.layout.entries
  any ticket in tickets {
    ticket < entries.size
      and clue.known(way, ticket) is some(number)
      and any at, it in entries[ticket].squares {
        it == square and digit_at(entries[ticket], at, number) == digit
      }
  }
}

// Whether a grid has just the known digits and those that the tickets settle.
pub spec fn has_all_settled(
  crossword: Crossword,
  known: Sheet,
  tickets: [Ticket],
  grid: [Digit?],
) -> Bool {
  opaque

  grid.size == known.grid.size and every square: Square {
    every digit: Digit {
      (digit_in(grid, square) == digit)
        == (digit_in(known.grid, square) == digit
          or settles(crossword, known, tickets, square, digit))
    }
  }
}

// Whether there are no more than `limit` ways, in that so short a list can have them all.
pub spec fn has_at_most(crossword: Crossword, known: Sheet, tickets: [Ticket], limit: Int) -> Bool {
  opaque

  any sheets: List<Sheet> {
    sheets.size <= limit and includes_all(crossword, known, tickets, sheets)
  }
}

pub spec fn includes_all(
  crossword: Crossword,
  known: Sheet,
  tickets: [Ticket],
  sheets: [Sheet],
) -> Bool {
  every way: List<Number?> {
    if is_way(crossword, known, tickets, way) {
      any sheet in sheets { are_alike(tickets, sheet.numbers, way) }
    }
  }
}

pub spec fn are_alike(tickets: [Ticket], way: [Number?], other: [Number?]) -> Bool {
  every ticket in tickets { clue.known(way, ticket) == clue.known(other, ticket) }
}

// Whether a sheet's digits are the known ones, with its numbers for these tickets written in.
pub spec fn shows(crossword: Crossword, known: Sheet, tickets: [Ticket], sheet: Sheet) -> Bool {
  entries = crossword.layout.entries
  sheet.grid.size == known.grid.size
    and (every ticket in tickets {
      ticket < entries.size
        and clue.known(sheet.numbers, ticket) is some(number)
        and spells(sheet.grid, entries[ticket], number)
    })
    and every square: Size {
      digit_in(sheet.grid, square) == digit_in(known.grid, square)
        or (digit_in(known.grid, square) is none and has_square(crossword, tickets, square))
    }
}

pub spec fn has_square(crossword: Crossword, tickets: [Ticket], square: Size) -> Bool {
  entries = crossword.layout.entries
  any ticket in tickets {
    ticket < entries.size and entries[ticket].squares.has(square)
  }
}

// Whether each number on the sheet is there in digits too.
pub spec fn is_tidy(crossword: Crossword, known: Sheet) -> Bool {
  entries = crossword.layout.entries
  known.numbers.size == entries.size and every ticket, held in known.numbers {
    if held is some(number) { spells(known.grid, entries[ticket], number) }
  }
}

// The part of a way that's about these tickets.
pub spec fn narrowed(known: Sheet, tickets: [Ticket], way: [Number?]) -> [Number?] {
  opaque

  claim result.size == known.numbers.size
  claim every ticket, held in result {
    held == if tickets.has(ticket) { clue.known(way, ticket) } else { known.numbers[ticket] }
  }

  range_list(0, known.numbers.size).map(ticket => if tickets.has(ticket) {
    clue.known(way, ticket)
  } else {
    known.numbers[ticket]
  })
}

// A way can't change a ticket that's already written.
pub proof fn a_way_keeps_numbers(
  crossword: Crossword,
  known: Sheet,
  tickets: [Ticket],
  way: List<Number?>,
) {
  require is_tidy(crossword, known) and is_way(crossword, known, tickets, way)
  claim every ticket, held in known.numbers { held is none or held == way[ticket] }
}

// A way is still one for fewer tickets, or when less is known.
pub proof fn a_way_narrows(
  crossword: Crossword,
  known: Sheet,
  tickets: [Ticket],
  later: Sheet,
  wider: [Ticket],
  way: List<Number?>,
) {
  require is_way(crossword, later, wider, way) and every ticket in tickets { wider.has(ticket) }
  require fitting.is_part_of(known.grid, later.grid) and known.numbers.size == way.size
  require every ticket, held in known.numbers { held is none or held == way[ticket] }
  claim is_way(crossword, known, tickets, narrowed(known, tickets, way))
}

// A way goes on to one more ticket with just the numbers that fit its sheet.
pub proof fn a_way_widens(
  crossword: Crossword,
  known: Sheet,
  tickets: [Ticket],
  sheet: Sheet,
  ticket: Ticket,
  number: Number,
) {
  require ticket < crossword.clues.size
  require is_way(crossword, known, tickets, sheet.numbers)
    and shows(crossword, known, tickets, sheet)
  require fits(crossword, sheet, ticket, number)
  claim is_way(crossword, known, tickets + [ticket], with_number(sheet.numbers, ticket, number))
  claim if tickets.has(ticket) { sheet.numbers[ticket] == number }
}

pub proof fn a_wider_way_fits(
  crossword: Crossword,
  known: Sheet,
  tickets: [Ticket],
  sheet: Sheet,
  ticket: Ticket,
  way: List<Number?>,
) {
  require ticket < crossword.clues.size
  require is_way(crossword, known, tickets, sheet.numbers)
    and shows(crossword, known, tickets, sheet)
  require is_way(crossword, known, tickets + [ticket], way)
    and are_alike(tickets, sheet.numbers, way)
  claim way[ticket] is some(number)
    and fits(crossword, sheet, ticket, number)
    and way == with_number(sheet.numbers, ticket, number)
}

// Ways that all differ can't be in a shorter list.
pub proof fn different_ways_count(
  crossword: Crossword,
  known: Sheet,
  tickets: [Ticket],
  ways: [[Number?]],
  limit: Int,
) {
  require ways.size > limit
  require every at, way in ways {
    way.size == crossword.clues.size
      and is_way(crossword, known, tickets, way)
      and every earlier in 0..at { ways[earlier] != way }
  }

  claim not has_at_most(crossword, known, tickets, limit)

  prove every sheets: List<Sheet> {
    if includes_all(crossword, known, tickets, sheets) { ways.size <= sheets.size }
  } by {
    keys = sheets.map(sheet => narrowed(known, tickets, sheet.numbers))
    pigeonhole(ways, way => way, keys)
  }
}

// Trying the numbers that fit one ticket misses no way.
pub proof fn a_way_fits(
  crossword: Crossword,
  sheet: Sheet,
  ticket: Ticket,
  order: [Ticket],
  way: List<Number?>,
) {
  require order.has(ticket) and sheet.numbers.size == crossword.clues.size
  require every other in order {
    other < crossword.clues.size and sheet.numbers[other] is none
  }

  claim if is_way(crossword, sheet, order, way) {
    way[ticket] is some(number) and fits(crossword, sheet, ticket, number)
  }
}

// A way that gives the first ticket this number is a way for the rest, once that's written in.
pub proof fn a_way_goes_on(
  crossword: Crossword,
  sheet: Sheet,
  next: Sheet,
  ticket: Ticket,
  number: Number,
  order: [Ticket],
  rest: [Ticket],
  way: List<Number?>,
) {
  require ticket < crossword.clues.size and sheet.numbers.size == crossword.clues.size
  require adds(sheet, next, crossword, ticket, number)
  require not rest.has(ticket)
    and every other: Ticket { order.has(other) == (other == ticket or rest.has(other)) }
  claim if is_way(crossword, sheet, order, way) and way[ticket] == number {
    is_way(crossword, next, rest, way)
  }
}

// And if the number fits, each way for the rest is a way for them all.
pub proof fn a_way_goes_back(
  crossword: Crossword,
  sheet: Sheet,
  next: Sheet,
  ticket: Ticket,
  number: Number,
  order: [Ticket],
  rest: [Ticket],
  way: List<Number?>,
) {
  require ticket < crossword.clues.size and sheet.numbers.size == crossword.clues.size
  require adds(sheet, next, crossword, ticket, number) and fits(crossword, sheet, ticket, number)
  require not rest.has(ticket)
    and every other: Ticket { order.has(other) == (other == ticket or rest.has(other)) }
  claim if is_way(crossword, next, rest, way) {
    is_way(crossword, sheet, order, way) and way[ticket] == number
  }
}

// And its sheet has the digits of them all.
pub proof fn a_sheet_goes_back(
  crossword: Crossword,
  sheet: Sheet,
  next: Sheet,
  ticket: Ticket,
  number: Number,
  order: [Ticket],
  rest: [Ticket],
  way: Sheet,
) {
  require ticket < crossword.clues.size and sheet.numbers.size == crossword.clues.size
  require adds(sheet, next, crossword, ticket, number) and fits(crossword, sheet, ticket, number)
  require not rest.has(ticket)
    and every other: Ticket { order.has(other) == (other == ticket or rest.has(other)) }
  require is_way(crossword, next, rest, way.numbers) and shows(crossword, next, rest, way)
  claim shows(crossword, sheet, order, way)
}

// Whether two lists have the same tickets.
pub spec fn are_same_group(tickets: [Ticket], others: [Ticket]) -> Bool {
  every ticket: Ticket { tickets.has(ticket) == others.has(ticket) }
}

// A group has the same ways in any order.
pub proof fn order_is_ignored(
  crossword: Crossword,
  known: Sheet,
  tickets: [Ticket],
  others: [Ticket],
  limit: Int,
) {
  require are_same_group(tickets, others)
  claim has_at_most(crossword, known, tickets, limit)
    == has_at_most(crossword, known, others, limit)
  claim every way: List<Number?> {
    is_way(crossword, known, tickets, way) == is_way(crossword, known, others, way)
  }

  claim every square: Square {
    every digit: Digit {
      settles(crossword, known, tickets, square, digit)
        == settles(crossword, known, others, square, digit)
    }
  }

  prove every sheets: List<Sheet> {
    includes_all(crossword, known, tickets, sheets)
      == includes_all(crossword, known, others, sheets)
  }
}
