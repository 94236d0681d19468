// What it is to fill some tickets together. Nothing here runs: it's what the lists, the steps and
// the grades are proved against.
import ./arithmetic { Number }
import ./clue { Ticket }
import ./crossword { Crossword, digit_at }
import ./fitting { Sheet, adds, fits }
import ./layout { Entry }

// What counts as a way, in whatever order the tickets come. Each of them gets a number that fits
// beside the others' and agrees with them where they cross, and no other ticket changes.
pub spec fn is_way(
  crossword: Crossword,
  known: Sheet,
  tickets: [Ticket],
  numbers: List<Number?>,
) -> Bool {
  entries = crossword.layout.entries
  numbers.size == entries.size
    and known.numbers.size == entries.size
    and every ticket, held in numbers {
      if tickets.has(ticket) {
        held is some(number)
          and fits(crossword, Sheet { grid: known.grid, numbers }, ticket, number)
          and every other, theirs in numbers {
            if tickets.has(other) and theirs is some(crossing) {
              agree(entries[ticket], number, entries[other], crossing)
            }
          }
      } else {
        held == known.numbers[ticket]
      }
    }
}

pub spec fn agree(entry: Entry, number: Number, other: Entry, theirs: Number) -> Bool {
  every at, square in entry.squares {
    every other_at, other_square in other.squares {
      square != other_square or digit_at(entry, at, number) == digit_at(other, other_at, theirs)
    }
  }
}

// Each sheet has a way, and no two have the same.
pub spec fn are_ways(
  crossword: Crossword,
  known: Sheet,
  tickets: [Ticket],
  sheets: [Sheet],
) -> Bool {
  every at, sheet in sheets {
    is_way(crossword, known, tickets, sheet.numbers)
      and every earlier in 0..at { sheets[earlier].numbers != sheet.numbers }
  }
}

pub spec fn misses_none(
  crossword: Crossword,
  known: Sheet,
  tickets: [Ticket],
  sheets: [Sheet],
) -> Bool {
  every numbers: List<Number?> {
    if is_way(crossword, known, tickets, numbers) {
      any sheet in sheets { sheet.numbers == numbers }
    }
  }
}

// Trying the numbers that fit one ticket misses no way.
pub proof fn a_way_fits(
  crossword: Crossword,
  sheet: Sheet,
  ticket: Ticket,
  order: [Ticket],
  way: List<Number?>,
) {
  require order.has(ticket) and sheet.numbers.size == crossword.clues.size
  require every other in order {
    other < crossword.clues.size and sheet.numbers[other] is none
  }

  claim if is_way(crossword, sheet, order, way) {
    way[ticket] is some(number) and fits(crossword, sheet, ticket, number)
  }
}

// A way that gives the first ticket this number is a way for the rest, once that's written in.
pub proof fn a_way_goes_on(
  crossword: Crossword,
  sheet: Sheet,
  next: Sheet,
  ticket: Ticket,
  number: Number,
  order: [Ticket],
  rest: [Ticket],
  way: List<Number?>,
) {
  require ticket < crossword.clues.size and sheet.numbers.size == crossword.clues.size
  require adds(sheet, next, crossword, ticket, number)
  require not rest.has(ticket)
    and every other: Ticket { order.has(other) == (other == ticket or rest.has(other)) }
  claim if is_way(crossword, sheet, order, way) and way[ticket] == number {
    is_way(crossword, next, rest, way)
  }
}

// And if the number fits, each way for the rest is a way for them all.
pub proof fn a_way_goes_back(
  crossword: Crossword,
  sheet: Sheet,
  next: Sheet,
  ticket: Ticket,
  number: Number,
  order: [Ticket],
  rest: [Ticket],
  way: List<Number?>,
) {
  require ticket < crossword.clues.size and sheet.numbers.size == crossword.clues.size
  require adds(sheet, next, crossword, ticket, number) and fits(crossword, sheet, ticket, number)
  require not rest.has(ticket)
    and every other: Ticket { order.has(other) == (other == ticket or rest.has(other)) }
  claim if is_way(crossword, next, rest, way) {
    is_way(crossword, sheet, order, way) and way[ticket] == number
  }
}
