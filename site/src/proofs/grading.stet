// Why the search is right when it says that smaller steps are stuck.
part of grading

spec fn has_a_way(crossword: Crossword, sheet: Sheet, tickets: [Ticket]) -> Bool {
  any way: List<Number?> { is_way(crossword, sheet, tickets, way) }
}

// Whether the group has each wanted ticket that's on offer.
spec fn takes_in(group: [Ticket], wanted: [Ticket], offered: [Ticket]) -> Bool {
  every ticket in wanted { group.has(ticket) or not offered.has(ticket) }
}

// A square that's already written counts as in doubt, since no step can fill it.
spec fn is_square_in_doubt(
  crossword: Crossword,
  known: Sheet,
  answer: [Digit?],
  tickets: [Ticket],
  square: Square,
) -> Bool {
  if digit_in(known.grid, square) is none and digit_in(answer, square) is some(digit) {
    not settles(crossword, known, tickets, square, digit)
  } else {
    true
  }
}

spec fn is_in_doubt(
  crossword: Crossword,
  known: Sheet,
  answer: [Digit?],
  ticket: Ticket,
  rest: [Ticket],
) -> Bool {
  ticket < crossword.clues.size and every square in crossword.layout.entries[ticket].squares {
    is_square_in_doubt(crossword, known, answer, [ticket] + rest, square)
  }
}

// Whichever tickets come with this one, a group that takes them in leaves it in doubt.
spec fn is_always_in_doubt(
  crossword: Crossword,
  known: Sheet,
  answer: [Digit?],
  ticket: Ticket,
  open: [Ticket],
  width: Size,
) -> Bool {
  opaque

  every company: List<Ticket> {
    if company.size < width {
      any rest: List<Ticket> {
        takes_in([ticket] + rest, company, open)
          and is_in_doubt(crossword, known, answer, ticket, rest)
      }
    }
  }
}

proof fn a_number_is_a_way(crossword: Crossword, sheet: Sheet, tickets: [Ticket]) {
  require tickets.size == 1
    and tickets[0] < crossword.clues.size
    and sheet.numbers.size == crossword.clues.size
  claim every number: Number {
    if fits(crossword, sheet, tickets[0], number) { has_a_way(crossword, sheet, tickets) }
  }
}

proof fn the_rest_make_a_way(
  crossword: Crossword,
  sheet: Sheet,
  next: Sheet,
  ticket: Ticket,
  number: Number,
  tickets: [Ticket],
  rest: [Ticket],
) {
  require ticket < crossword.clues.size and sheet.numbers.size == crossword.clues.size
  require adds(sheet, next, crossword, ticket, number) and fits(crossword, sheet, ticket, number)
  require not rest.has(ticket)
    and every other: Ticket { tickets.has(other) == (other == ticket or rest.has(other)) }
  require has_a_way(crossword, next, rest)
  claim any way: List<Number?> {
    is_way(crossword, sheet, tickets, way) and way[ticket] == number
  }

  prove every way: List<Number?> {
    if is_way(crossword, next, rest, way) {
      is_way(crossword, sheet, tickets, way) and way[ticket] == number
    }
  } by {
    filling.a_way_goes_back(crossword, sheet, next, ticket, number, tickets, rest, way)
  }
}

// One way that puts another digit in a square is enough to leave it in doubt.
proof fn another_digit_is_a_doubt(
  crossword: Crossword,
  sheet: Sheet,
  next: Sheet,
  answer: [Digit?],
  ticket: Ticket,
  number: Number,
  rest: [Ticket],
) {
  require ticket < crossword.clues.size and sheet.numbers.size == crossword.clues.size
  require adds(sheet, next, crossword, ticket, number) and fits(crossword, sheet, ticket, number)
  require not rest.has(ticket) and has_a_way(crossword, next, rest)

  spec entry = crossword.layout.entries[ticket]
  claim every at, square in entry.squares {
    digit_in(answer, square) == digit_at(entry, at, number)
      or is_square_in_doubt(crossword, sheet, answer, [ticket] + rest, square)
  }

  the_rest_make_a_way(crossword, sheet, next, ticket, number, [ticket] + rest, rest)
}

proof fn the_largest_groups_do(
  crossword: Crossword,
  known: Sheet,
  answer: [Digit?],
  ticket: Ticket,
  open: [Ticket],
  others: [Ticket],
  groups: [List<Ticket>],
  width: Size,
) {
  require every other in open { other == ticket or others.has(other) }
  require every rest in groups { is_in_doubt(crossword, known, answer, ticket, rest) }
  require every company: List<Ticket> {
    if company.size < width {
      any rest in groups { takes_in(rest, company, others) }
    }
  }

  claim is_always_in_doubt(crossword, known, answer, ticket, open, width)
}

// A square that some tickets settled would be in one of them, and a larger group would settle it
// too.
proof fn doubt_leaves_nothing_settled(
  crossword: Crossword,
  answer: Grid,
  grid: Grid,
  open: [Ticket],
  width: Size,
) {
  spec known = Sheet.of(crossword, grid)

  require every ticket, number in known.numbers { number is not none or open.has(ticket) }
  require every ticket in open {
    is_always_in_doubt(crossword, known, answer, ticket, open, width)
  }

  claim if solves(answer, crossword) and is_part_of(grid, answer) {
    nothing_is_settled(crossword, grid, width)
  } by {
    prove every tickets: List<Ticket> {
      if tickets.size <= width and every ticket in tickets { ticket < crossword.clues.size } {
        every square: Square {
          every digit: Digit {
            digit_in(grid, square) is not none
              or not settles(crossword, known, tickets, square, digit)
          }
        }
      }
    } by {
      deducing.the_answer_is_a_way(crossword, answer, grid, tickets)
      prove every ticket in tickets {
        if open.has(ticket) {
          every square in crossword.layout.entries[ticket].squares {
            is_square_in_doubt(crossword, known, answer, tickets, square)
          }
        }
      } by {
        a_doubt_holds_for_fewer(crossword, answer, grid, open, width, tickets, ticket)
      }
    }
  }
}

// Fewer tickets settle no more than a group that takes them in.
proof fn a_doubt_holds_for_fewer(
  crossword: Crossword,
  answer: Grid,
  grid: Grid,
  open: [Ticket],
  width: Size,
  tickets: List<Ticket>,
  ticket: Ticket,
) {
  spec known = Sheet.of(crossword, grid)

  require solves(answer, crossword) and is_part_of(grid, answer)
  require every other, number in known.numbers { number is not none or open.has(other) }
  require tickets.size <= width
    and tickets.has(ticket)
    and every other in tickets { other < crossword.clues.size }
  require is_always_in_doubt(crossword, known, answer, ticket, open, width)

  claim every square in crossword.layout.entries[ticket].squares {
    is_square_in_doubt(crossword, known, answer, tickets, square)
  } by {
    company = tickets.filter(other => other != ticket)
    if digit_in(grid, square) is none and digit_in(answer, square) is some(digit) {
      prove every rest: List<Ticket> {
        if takes_in([ticket] + rest, company, open)
            and settles(crossword, known, tickets, square, digit) {
          settles(crossword, known, [ticket] + rest, square, digit)
        }
      } by {
        deducing.it_stays_settled(
          crossword,
          answer,
          grid,
          tickets,
          grid,
          [ticket] + rest,
          square,
          digit,
        )
      }
    }
  }
}
