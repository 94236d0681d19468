// More right digits never make a step harder. That's why a grid where smaller steps are stuck bars
// their way from the empty grid too, and why a player who strays from the explanation still gets a
// hint. Nothing here runs.
import ./arithmetic { Digit, Number }
import ./clue { Ticket }
import ./crossword { Crossword, Grid, digit_in, solves }
import ./filling {
  are_alike, has_at_most, has_square, includes_all, is_way, narrowed, puts, settles,
}
import ./fitting { Sheet, is_part_of }
import ./layout { Square }

// Whether each of these tickets is finished in the grid, or else is one of the others.
pub spec fn are_finished_or_among(
  crossword: Crossword,
  grid: Grid,
  tickets: [Ticket],
  others: [Ticket],
) -> Bool {
  every ticket in tickets {
    ticket < crossword.clues.size
      and (others.has(ticket) or crossword.numbers_in(grid)[ticket] is not none)
  }
}

// While the digits are right, the answer's own numbers are a way. So whatever is settled is right.
pub proof fn the_answer_is_a_way(
  crossword: Crossword,
  answer: Grid,
  grid: Grid,
  tickets: [Ticket],
) {
  require solves(answer, crossword) and is_part_of(grid, answer)
  require every ticket in tickets { ticket < crossword.clues.size }

  spec known = Sheet.of(crossword, grid)
  claim any way: List<Number?> {
    is_way(crossword, known, tickets, way) and are_alike(tickets, way, crossword.numbers_in(answer))
  }

  claim every square: Square {
    every digit: Digit {
      if settles(crossword, known, tickets, square, digit) {
        digit_in(answer, square) == digit and has_square(crossword, tickets, square)
      }
    }
  }

  full = Sheet.of(crossword, answer)
  finished_tickets_join(crossword, answer, answer, [], tickets, full.numbers)
  filling.a_way_narrows(crossword, known, tickets, full, tickets, full.numbers)
  prove is_way(crossword, known, tickets, narrowed(known, tickets, full.numbers))
}

// Tickets that are finished, and right, can be brought into a way at no cost.
proof fn finished_tickets_join(
  crossword: Crossword,
  answer: Grid,
  grid: Grid,
  tickets: [Ticket],
  wider: [Ticket],
  way: List<Number?>,
) {
  require solves(answer, crossword) and is_part_of(grid, answer)
  require is_way(crossword, Sheet.of(crossword, grid), tickets, way)
  require are_finished_or_among(crossword, grid, wider, tickets)
    and every ticket in tickets { ticket >= crossword.clues.size or wider.has(ticket) }
  claim is_way(crossword, Sheet.of(crossword, grid), wider, way)
}

// A way that's left in the later grid was a way in the earlier one.
proof fn a_later_way_was_a_way(
  crossword: Crossword,
  answer: Grid,
  earlier: Grid,
  tickets: [Ticket],
  later: Grid,
  others: [Ticket],
  way: List<Number?>,
) {
  require solves(answer, crossword) and is_part_of(earlier, later) and is_part_of(later, answer)
  require are_finished_or_among(crossword, later, tickets, others)
  require is_way(crossword, Sheet.of(crossword, later), others, way)

  spec known = Sheet.of(crossword, earlier)
  claim is_way(crossword, known, tickets, narrowed(known, tickets, way))

  now = Sheet.of(crossword, later)
  wider = tickets + others.filter(other => other < crossword.clues.size)
  finished_tickets_join(crossword, answer, later, others, wider, way)
  filling.a_way_keeps_numbers(crossword, now, others, way)
  filling.a_way_narrows(crossword, known, tickets, now, wider, way)
}

// So what some tickets settled is still settled by those of them that are unfinished, unless it has
// been written since.
pub proof fn it_stays_settled(
  crossword: Crossword,
  answer: Grid,
  earlier: Grid,
  tickets: [Ticket],
  later: Grid,
  others: [Ticket],
  square: Square,
  digit: Digit,
) {
  require solves(answer, crossword) and is_part_of(earlier, later) and is_part_of(later, answer)
  require are_finished_or_among(crossword, later, tickets, others)
  require settles(crossword, Sheet.of(crossword, earlier), tickets, square, digit)
    and digit_in(later, square) is none
  claim settles(crossword, Sheet.of(crossword, later), others, square, digit)

  prove every way: List<Number?> {
    if is_way(crossword, Sheet.of(crossword, later), others, way) {
      puts(crossword, others, way, square, digit)
    }
  } by {
    a_later_way_was_a_way(crossword, answer, earlier, tickets, later, others, way)
  }
}

// And they have no more ways than they had.
pub proof fn few_ways_stay_few(
  crossword: Crossword,
  answer: Grid,
  earlier: Grid,
  tickets: [Ticket],
  later: Grid,
  others: [Ticket],
  limit: Int,
) {
  require solves(answer, crossword) and is_part_of(earlier, later) and is_part_of(later, answer)
  require are_finished_or_among(crossword, later, tickets, others)
    and every other in others { tickets.has(other) }
  require has_at_most(crossword, Sheet.of(crossword, earlier), tickets, limit)
  claim has_at_most(crossword, Sheet.of(crossword, later), others, limit)

  (then, now) = (Sheet.of(crossword, earlier), Sheet.of(crossword, later))
  prove every way: List<Number?> {
    if is_way(crossword, now, others, way) {
      is_way(crossword, then, tickets, narrowed(then, tickets, way))
    }
  } by {
    a_later_way_was_a_way(crossword, answer, earlier, tickets, later, others, way)
  }

  prove every sheets: List<Sheet> {
    if includes_all(crossword, then, tickets, sheets) {
      includes_all(crossword, now, others, sheets)
    }
  }
}

// Whether each digit of `after` was there before, or is settled by these tickets. They may have any
// number of ways.
pub spec fn follows(crossword: Crossword, before: Grid, tickets: [Ticket], after: Grid) -> Bool {
  (every ticket in tickets { ticket < crossword.clues.size }) and every square, written in after {
    if written is some(digit) {
      digit_in(before, square) == digit
        or settles(crossword, Sheet.of(crossword, before), tickets, square, digit)
    }
  }
}

// Whether some steps, of no more than `width` tickets each, lead from the empty grid to a solution.
pub spec fn can_be_solved(crossword: Crossword, width: Int) -> Bool {
  opaque

  any grids: List<Grid> {
    are_reached(crossword, width, grids)
      and grids.size > 0
      and solves(grids[grids.size - 1], crossword)
  }
}

pub spec fn are_reached(crossword: Crossword, width: Int, grids: [Grid]) -> Bool {
  every at, grid in grids {
    any tickets: List<Ticket> {
      tickets.size <= width
        and follows(
          crossword,
          if at == 0 { crossword.blank() } else { grids[at - 1] },
          tickets,
          grid,
        )
    }
  }
}

// Whether no `width` tickets, taken together, settle any empty square.
pub spec fn nothing_is_settled(crossword: Crossword, grid: Grid, width: Int) -> Bool {
  opaque

  every tickets: List<Ticket> {
    if tickets.size <= width and every ticket in tickets { ticket < crossword.clues.size } {
      every square: Square {
        every digit: Digit {
          digit_in(grid, square) is not none
            or not settles(crossword, Sheet.of(crossword, grid), tickets, square, digit)
        }
      }
    }
  }
}

pub proof fn no_tickets_settle_nothing(crossword: Crossword, answer: Grid, grid: Grid) {
  require solves(answer, crossword) and is_part_of(grid, answer)
  claim nothing_is_settled(crossword, grid, 0)
}

// Steps from the empty grid never get past a grid where they're stuck, in whatever order they come.
pub proof fn a_stuck_grid_bars_the_way(
  crossword: Crossword,
  answer: Grid,
  stuck: Grid,
  width: Int,
) {
  require solves(answer, crossword)
    and is_part_of(stuck, answer)
    and nothing_is_settled(crossword, stuck, width)
  require any entry in crossword.layout.entries {
    any square in entry.squares { digit_in(stuck, square) is none }
  }

  claim not can_be_solved(crossword, width)

  prove every grids: List<Grid> {
    if are_reached(crossword, width, grids) and grids.size > 0 {
      is_part_of(grids[grids.size - 1], stuck)
    }
  } by {
    no_grid_gets_past(crossword, answer, stuck, width, grids, grids.size - 1)
  }
}

proof fn no_grid_gets_past(
  crossword: Crossword,
  answer: Grid,
  stuck: Grid,
  width: Int,
  grids: [Grid],
  at: Size,
) {
  require solves(answer, crossword)
    and is_part_of(stuck, answer)
    and nothing_is_settled(crossword, stuck, width)
  require are_reached(crossword, width, grids) and at < grids.size
  claim is_part_of(grids[at], stuck)

  if at > 0 {
    no_grid_gets_past(crossword, answer, stuck, width, grids, at - 1)
  }

  before = if at == 0 { crossword.blank() } else { grids[at - 1] }
  prove every tickets: List<Ticket> {
    if tickets.size <= width and follows(crossword, before, tickets, grids[at]) {
      is_part_of(grids[at], stuck)
    }
  } by {
    the_answer_is_a_way(crossword, answer, before, tickets)
    prove every square, written in grids[at] {
      written is none or written == digit_in(stuck, square)
    } by {
      if written is some(digit) and digit_in(stuck, square) is none {
        it_stays_settled(crossword, answer, before, tickets, stuck, tickets, square, digit)
      }
    }
  }
}
