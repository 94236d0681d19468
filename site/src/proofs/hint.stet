// Why there's always a hint. Take the first step of the explanation that has a digit which the
// player hasn't. Those of its tickets that are unfinished still settle that digit, and have no more
// ways.
part of hint

proof fn a_step_is_left(puzzle: Puzzle, grid: Grid, at: Size) {
  require at < puzzle.steps.size

  spec known = Sheet.of(puzzle.crossword, grid)
  claim if is_part_of(grid, puzzle.answer) and not is_part_of(puzzle.steps[at].after, grid) {
    any order: List<Ticket> {
      0 < order.size <= puzzle.grade.width
        and can_consider(puzzle.crossword, known, order)
        and fill_a_square(puzzle.crossword, known, order)
    }
  } by {
    if is_part_of(puzzle.steps[at].before, grid) {
      a_step_still_works(puzzle.crossword, puzzle.answer, puzzle.steps[at], grid)
    } else {
      a_step_is_left(puzzle, grid, at - 1)
    }
  }
}

// The tickets that aren't finished, in the same order and without repeats.
spec fn unfinished(known: Sheet, tickets: [Ticket]) -> [Ticket] {
  claim result.size <= tickets.size and result.all_distinct(it => it)
  claim every ticket: Ticket {
    result.has(ticket) == (tickets.has(ticket) and clue.known(known.numbers, ticket) is none)
  }

  last = tickets.last() else return []
  first = unfinished(known, tickets[..tickets.size - 1])
  if first.has(last) or clue.known(known.numbers, last) is not none {
    first
  } else {
    first + [last]
  }
}

proof fn a_step_still_works(crossword: Crossword, answer: Grid, step: Step, grid: Grid) {
  require solves(answer, crossword) and is_part_of(step.before, grid) and is_part_of(grid, answer)
  require step.is_exact(crossword) and not is_part_of(step.after, grid)

  spec known = Sheet.of(crossword, grid)
  spec order = unfinished(known, step.tickets)
  claim order.size > 0
    and can_consider(crossword, known, order)
    and fill_a_square(crossword, known, order)

  its_lists_stay_short(crossword, answer, step.before, step.tickets, grid)
  deducing.the_answer_is_a_way(crossword, answer, step.before, step.tickets)
  deducing.the_answer_is_a_way(crossword, answer, grid, order)
  prove every square, written in step.after {
    if written is some(digit) and digit_in(grid, square) != digit {
      digit_in(grid, square) is none and filling.settles(crossword, known, order, square, digit)
    }
  } by {
    if written is some(digit) {
      deducing.it_stays_settled(
        crossword, answer, step.before, step.tickets, grid, order, square, digit,
      )
    }
  }
}

// Each first part of the unfinished tickets comes from a first part of the step's.
proof fn its_lists_stay_short(
  crossword: Crossword,
  answer: Grid,
  before: Grid,
  tickets: [Ticket],
  grid: Grid,
) {
  require solves(answer, crossword) and is_part_of(before, grid) and is_part_of(grid, answer)
  require stays_short(crossword, Sheet.of(crossword, before), tickets)
    and every ticket in tickets { ticket < crossword.clues.size }

  spec known = Sheet.of(crossword, grid)
  claim stays_short(crossword, known, unfinished(known, tickets))

  if tickets.size > 0 {
    its_lists_stay_short(crossword, answer, before, tickets[..tickets.size - 1], grid)
    deducing.few_ways_stay_few(
      crossword,
      answer,
      before,
      tickets,
      grid,
      unfinished(known, tickets),
      most_ways,
    )
  }
}
