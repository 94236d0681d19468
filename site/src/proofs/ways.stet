// Why bringing in one more ticket finds just the ways that there are.
part of ways

// There's a sheet for each number that fits, and no other.
spec fn are_continuations(
  crossword: Crossword,
  sheet: Sheet,
  ticket: Ticket,
  sheets: [Sheet],
) -> Bool {
  require ticket < crossword.clues.size and ticket < sheet.numbers.size

  (every at, next in sheets {
    clue.known(next.numbers, ticket) is some(number)
      and fits(crossword, sheet, ticket, number)
      and adds(sheet, next, crossword, ticket, number)
      and every earlier in 0..at { clue.known(sheets[earlier].numbers, ticket) != number }
  })
    and every number: Number {
      if fits(crossword, sheet, ticket, number) {
        any next in sheets { clue.known(next.numbers, ticket) == number }
      }
    }
}

// The sheets have just the wider ways that go on from the first `done` of these.
spec fn carry_on(
  crossword: Crossword,
  known: Sheet,
  ways: Ways,
  ticket: Ticket,
  done: Int,
  sheets: [Sheet],
) -> Bool {
  opaque

  require 0 <= done <= ways.sheets.size

  wider = ways.tickets + [ticket]
  are_ways(crossword, known, wider, sheets)
    and (every next in sheets {
      shows(crossword, known, wider, next) and any at in 0..done {
        are_alike(ways.tickets, ways.sheets[at].numbers, next.numbers)
      }
    })
    and every way: List<Number?> {
      if is_way(crossword, known, wider, way)
          and any at in 0..done { are_alike(ways.tickets, ways.sheets[at].numbers, way) } {
        any next in sheets { next.numbers == way }
      }
    }
}

// The next sheet's ways are new, since it differs from those before it in an earlier ticket.
proof fn one_more_sheet(
  crossword: Crossword,
  known: Sheet,
  ways: Ways,
  ticket: Ticket,
  at: Size,
  sheets: [Sheet],
  more: [Sheet],
) {
  require ticket < crossword.clues.size
    and at < ways.sheets.size
    and ticket < ways.sheets[at].numbers.size
  require ways.is_exact(crossword, known) and carry_on(crossword, known, ways, ticket, at, sheets)
  require are_continuations(crossword, ways.sheets[at], ticket, more)
  claim carry_on(crossword, known, ways, ticket, at + 1, sheets + more)

  sheet = ways.sheets[at]
  wider = ways.tickets + [ticket]
  unfold ways.is_exact(crossword, known)
  prove every next in more {
    is_way(crossword, known, wider, next.numbers)
      and shows(crossword, known, wider, next)
      and are_alike(ways.tickets, sheet.numbers, next.numbers)
  } by {
    if clue.known(next.numbers, ticket) is some(number) {
      a_sheet_goes_on(crossword, known, ways.tickets, sheet, next, ticket, number)
    }
  }

  prove every way: List<Number?> {
    if is_way(crossword, known, wider, way) and are_alike(ways.tickets, sheet.numbers, way) {
      any next in more { next.numbers == way }
    }
  } by {
    filling.a_wider_way_fits(crossword, known, ways.tickets, sheet, ticket, way)
  }

  prove every earlier in 0..at {
    not are_alike(ways.tickets, ways.sheets[earlier].numbers, sheet.numbers)
  }
}

proof fn a_sheet_goes_on(
  crossword: Crossword,
  known: Sheet,
  tickets: [Ticket],
  sheet: Sheet,
  next: Sheet,
  ticket: Ticket,
  number: Number,
) {
  require ticket < crossword.clues.size
  require is_way(crossword, known, tickets, sheet.numbers)
    and shows(crossword, known, tickets, sheet)
  require fits(crossword, sheet, ticket, number) and adds(sheet, next, crossword, ticket, number)
  claim is_way(crossword, known, tickets + [ticket], next.numbers)
  claim shows(crossword, known, tickets + [ticket], next)
  claim are_alike(tickets, sheet.numbers, next.numbers)

  filling.a_way_widens(crossword, known, tickets, sheet, ticket, number)
}

// Each number that fits makes another way, so too many numbers are too many ways.
proof fn too_many_numbers(
  crossword: Crossword,
  known: Sheet,
  ways: Ways,
  ticket: Ticket,
  at: Size,
  sheets: [Sheet],
  limit: Size,
) {
  require ticket < crossword.clues.size
    and at < ways.sheets.size
    and ticket < ways.sheets[at].numbers.size
  require ways.is_exact(crossword, known) and carry_on(crossword, known, ways, ticket, at, sheets)
  claim every numbers: List<Number> {
    if sheets.size + numbers.size > limit and all_fit(crossword, ways.sheets[at], ticket, numbers) {
      not has_at_most(crossword, known, ways.tickets + [ticket], limit)
    }
  } by {
    sheet = ways.sheets[at]
    unfold ways.is_exact(crossword, known)
    unfold carry_on(crossword, known, ways, ticket, at, sheets)
    more = numbers.map(number => with_number(sheet.numbers, ticket, number))
    prove every number in numbers {
      is_way(crossword, known, ways.tickets + [ticket], with_number(sheet.numbers, ticket, number))
        and are_alike(ways.tickets, sheet.numbers, with_number(sheet.numbers, ticket, number))
    } by {
      filling.a_way_widens(crossword, known, ways.tickets, sheet, ticket, number)
    }

    prove every earlier in 0..at {
      not are_alike(ways.tickets, ways.sheets[earlier].numbers, sheet.numbers)
    }

    prove every next in sheets { not are_alike(ways.tickets, sheet.numbers, next.numbers) }
    filling.different_ways_count(
      crossword,
      known,
      ways.tickets + [ticket],
      sheets.map(next => next.numbers[..]) + more,
      limit,
    )
  }
}

// Without its last ticket, a wider way is one of the narrower ways, and all of those were tried.
proof fn no_way_is_missed(
  crossword: Crossword,
  known: Sheet,
  ways: Ways,
  ticket: Ticket,
  sheets: [Sheet],
) {
  require ways.is_exact(crossword, known)
    and carry_on(crossword, known, ways, ticket, ways.sheets.size, sheets)
  claim misses_none(crossword, known, ways.tickets + [ticket], sheets)

  wider = ways.tickets + [ticket]
  unfold ways.is_exact(crossword, known)
  prove every way: List<Number?> {
    if is_way(crossword, known, wider, way) {
      any sheet in ways.sheets { are_alike(ways.tickets, sheet.numbers, way) }
    }
  } by {
    filling.a_way_keeps_numbers(crossword, known, wider, way)
    filling.a_way_narrows(crossword, known, ways.tickets, known, wider, way)
  }
}

// No two ways are the same, so no two of their rows are, in whatever order they come.
proof fn a_row_for_each_way(
  crossword: Crossword,
  known: Sheet,
  notes: Notes,
  ways: Ways,
  rows: [List<Number>],
  in_order: [List<Number>],
) {
  require ways.is_all_left(crossword, known, notes)
    and is_permutation(in_order, rows)
    and rows.size == ways.sheets.size
  require every at, row in rows { is_row(row, ways.tickets, ways.sheets[at].numbers) }
  claim are_rows_left(crossword, known, notes, ways.tickets, in_order)
}

// A way to fill one ticket is just a number that fits it.
proof fn a_row_for_each_number(
  crossword: Crossword,
  known: Sheet,
  ways: Ways,
  rows: [List<Number>],
  numbers: [Number],
) {
  require ways.tickets.size == 1 and ways.is_exact(crossword, known)
  require are_rows(crossword, known, ways.tickets, rows) and numbers.size == rows.size
  require every at, row in rows { row.size > 0 and numbers[at] == row[0] }
  claim fitting.are_those_that_fit(crossword, known, ways.tickets[0], numbers)

  ticket = ways.tickets[0]
  prove every number: Number {
    if fits(crossword, known, ticket, number) { numbers.has(number) }
  } by {
    prove is_way(crossword, known, ways.tickets, with_number(known.numbers, ticket, number))
  }
}

// So a sheet for each number that's left makes just the ways that are left.
pub proof fn a_way_for_each_number(
  crossword: Crossword,
  known: Sheet,
  notes: Notes,
  ticket: Ticket,
  numbers: [Number],
  ways: Ways,
) {
  require is_tidy(crossword, known) and are_numbers_left(crossword, known, notes, ticket, numbers)
  require ways.tickets == [ticket] and ways.sheets.size == numbers.size
  require every at, sheet in ways.sheets { adds(known, sheet, crossword, ticket, numbers[at]) }
  claim ways.is_all_left(crossword, known, notes)
}

proof fn shared_digits_are_settled(
  crossword: Crossword,
  known: Sheet,
  notes: Notes,
  ways: Ways,
  shared: Grid,
) {
  require ways.is_all_left(crossword, known, notes)
    and ways.sheets.size > 0
    and shared.size == ways.sheets[0].grid.size
  require every square: Square {
    every digit: Digit {
      (digit_in(shared, square) == digit)
        == every sheet in ways.sheets { digit_in(sheet.grid, square) == digit }
    }
  }

  claim has_what_ways_left_settle(crossword, known, notes, ways.tickets, shared)

  unfold ways.is_all_left(crossword, known, notes)
  prove every square: Square {
    every digit: Digit {
      (digit_in(shared, square) == digit)
        == (digit_in(known.grid, square) == digit
          or ways_left_settle(crossword, known, notes, ways.tickets, square, digit))
    }
  } by {
    prove every sheet in ways.sheets {
      (digit_in(sheet.grid, square) == digit)
        == (digit_in(known.grid, square) == digit
          or puts(crossword, ways.tickets, sheet.numbers, square, digit))
    }

    unfold ways_left_settle(crossword, known, notes, ways.tickets, square, digit)
  }

  unfold has_what_ways_left_settle(crossword, known, notes, ways.tickets, shared)
}

// With no strikes or maybes every way is left. So what's claimed of the ways that are left holds of
// all the ways too, which is what a step goes by.
pub proof fn no_notes_leave_every_way(crossword: Crossword, known: Sheet, ways: Ways) {
  spec (notes, tickets) = (Notes {}, ways.tickets)

  require ways.is_exact(crossword, known)

  claim ways.is_all_left(crossword, known, notes)
  claim every rows: List<List<Number>> {
    are_rows_left(crossword, known, notes, tickets, rows)
      == are_rows(crossword, known, tickets, rows)
  }

  claim every square: Square {
    every digit: Digit {
      ways_left_settle(crossword, known, notes, tickets, square, digit)
        == settles(crossword, known, tickets, square, digit)
    }
  }

  claim every grid: Grid {
    has_what_ways_left_settle(crossword, known, notes, tickets, grid)
      == has_all_settled(crossword, known, tickets, grid)
  }
}
