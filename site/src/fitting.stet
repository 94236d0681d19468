// The numbers that still fit one entry, given what's known so far.
import ./arithmetic { Digit, Number }
import ./clue { Ticket, with_number }
import ./crossword { Crossword, Grid, digit_at, digit_in, holder_of, number_in, solves }
import ./pattern { Pattern }

// What's known or supposed: some digits, and the whole numbers of some tickets. Only the clues
// about those tickets are consulted, even if the digits happen to complete another.
pub data Sheet { grid: Grid, numbers: List<Number?> }

// Whether all that the sheet says is true of this solution.
pub spec fn leads_to(sheet: Sheet, solution: [Digit?], crossword: Crossword) -> Bool {
  entries = crossword.layout.entries
  is_part_of(sheet.grid, solution)
    and sheet.numbers.size == entries.size
    and every ticket, number in sheet.numbers {
      number is none or number == number_in(solution, entries[ticket])
    }
}

pub spec fn is_part_of(grid: [Digit?], solution: [Digit?]) -> Bool {
  every square, digit in grid { digit is none or digit == digit_in(solution, square) }
}

pub fn Sheet.of(crossword: Crossword, grid: [Digit?]) -> Sheet {
  claim every solution: Grid {
    if is_part_of(grid, solution) { leads_to(result, solution, crossword) }
  }

  Sheet { grid: grid.list(), numbers: crossword.numbers_in(grid) }
}

// The sheet with one more ticket written in.
pub fn Sheet.supposing(self, crossword: Crossword, ticket: Ticket, number: Number) -> Sheet {
  require ticket < crossword.clues.size
  claim adds(self, result, crossword, ticket, number)
  claim every solution: Grid {
    if leads_to(self, solution, crossword) and has_number(solution, crossword, ticket, number) {
      leads_to(result, solution, crossword)
    }
  }

  entry = crossword.layout.entries[ticket]
  var next = copy self
  next.numbers[ticket] = number
  for at, square in entry.squares { next.grid[square] = digit_at(entry, at, number) }
  next
}

// Whether `next` is the sheet with this number written in, and nothing else changed.
pub spec fn adds(
  sheet: Sheet,
  next: Sheet,
  crossword: Crossword,
  ticket: Ticket,
  number: Number,
) -> Bool {
  require ticket < crossword.clues.size

  entry = crossword.layout.entries[ticket]
  next.numbers.size == sheet.numbers.size
    and next.grid.size == sheet.grid.size
    and (every other, held in next.numbers {
      held == if other == ticket { some(number) } else { sheet.numbers[other] }
    })
    and (every at, square in entry.squares {
      digit_in(next.grid, square) == digit_at(entry, at, number)
    })
    and every square: Size {
      entry.squares.has(square) or digit_in(next.grid, square) == digit_in(sheet.grid, square)
    }
}

pub spec fn has_number(
  grid: [Digit?],
  crossword: Crossword,
  ticket: Ticket,
  number: Number,
) -> Bool {
  ticket < crossword.clues.size and number_in(grid, crossword.layout.entries[ticket]) == number
}

// What it means for a number to fit.
pub spec fn fits(crossword: Crossword, sheet: Sheet, ticket: Ticket, number: Number) -> Bool {
  require ticket < crossword.clues.size and ticket < sheet.numbers.size

  entry = crossword.layout.entries[ticket]
  numbers = with_number(sheet.numbers, ticket, number)
  arithmetic.length_of(number) == entry.length()
    and pattern.matches(crossword.layout, sheet.grid, entry, number)
    // Nobody else has it.
    and (every other, held in sheet.numbers { other == ticket or held != number })
    // It makes neither its own clue false, nor one that names it.
    and (every owner, clue in crossword.clues {
      if owner == ticket or clue.names(ticket) { clue.verdict(owner, numbers) != false }
    })
}

// Each of these numbers fits, and no two are the same.
pub spec fn all_fit(crossword: Crossword, sheet: Sheet, ticket: Ticket, numbers: [Number]) -> Bool {
  require ticket < crossword.clues.size and ticket < sheet.numbers.size

  every at, number in numbers {
    fits(crossword, sheet, ticket, number) and every earlier in 0..at { numbers[earlier] != number }
  }
}

// And none that fits is left out.
pub spec fn are_those_that_fit(
  crossword: Crossword,
  sheet: Sheet,
  ticket: Ticket,
  numbers: [Number],
) -> Bool {
  ticket < crossword.clues.size
    and ticket < sheet.numbers.size
    and all_fit(crossword, sheet, ticket, numbers)
    and every number: Number {
      if fits(crossword, sheet, ticket, number) { numbers.has(number) }
    }
}

// The numbers that fit, from the smallest up. It gives up, with none, if there are over `limit`.
pub fn fitting(
  crossword: Crossword,
  sheet: Sheet,
  ticket: Ticket,
  limit: Size = 9000,
) -> List<Number>? {
  require ticket < crossword.clues.size and ticket < sheet.numbers.size
  claim if result is some(found) {
    found.size <= limit
      and (every later in 0..found.size {
        every earlier in 0..later { found[earlier] < found[later] }
      })
      and every number: Number { found.has(number) == fits(crossword, sheet, ticket, number) }
  }

  claim if result is none {
    any numbers: List<Number> {
      numbers.size > limit and all_fit(crossword, sheet, ticket, numbers)
    }
  }

  entry = crossword.layout.entries[ticket]
  wanted = Pattern.of(crossword.layout, sheet.grid, entry)
  owners = owners_of_clues_about(crossword, ticket)

  var numbers = copy sheet.numbers, found = List<Number>()
  numbers[ticket] = none
  (from, to) = range_to_try(crossword, numbers, ticket, owners)
  var next = from
  while next < to {
    invariant every tried: Number {
      found.has(tried) == (tried < next and fits(crossword, sheet, ticket, tried))
    }

    // Each number is larger than those before it, so none comes twice.
    invariant every later in 0..found.size {
      found[later] < next and every earlier in 0..later { found[earlier] < found[later] }
    }

    invariant numbers.size == sheet.numbers.size
      and every other, held in numbers { other == ticket or held == sheet.numbers[other] }

    number: Number = next
    next = wanted.skip_from(number)
    if next > number { continue }

    next += 1
    numbers[ticket] = number
    if owners.any(owner => crossword.clues[owner].verdict(owner, numbers) == false) { continue }
    if holder_of(sheet.numbers, number, besides: ticket) is not none { continue }
    found.push(number)
    prove all_fit(crossword, sheet, ticket, found)
    if found.size > limit { return none }
  }

  found
}

// The most numbers that `fitting` has to try for a ticket whose number isn't on the sheet.
pub fn most_tries(crossword: Crossword, sheet: Sheet, ticket: Ticket) -> Int {
  entry = crossword.layout.entries[ticket]
  owners = owners_of_clues_about(crossword, ticket)
  (from, to) = range_to_try(crossword, sheet.numbers, ticket, owners)
  min(to - from, Pattern.of(crossword.layout, sheet.grid, entry).count(entry.length()))
}

fn owners_of_clues_about(crossword: Crossword, ticket: Ticket) -> List<Ticket> {
  crossword.layout.tickets()
    .filter(owner => owner == ticket or crossword.clues[owner].names(ticket))
}

// Most clues leave only one number to try, once the relatives' are known.
fn range_to_try(
  crossword: Crossword,
  numbers: [Number?],
  ticket: Ticket,
  owners: [Ticket],
) -> (Int, Int) {
  require ticket < crossword.clues.size and ticket < numbers.size and numbers[ticket] is none

  length = crossword.layout.entries[ticket].length()
  (from, to) = (Int(arithmetic.lowest(length)), arithmetic.highest(length) + 1)
  for owner in owners {
    only = crossword.clues[owner].dictates(owner, ticket, numbers) else continue
    return if from <= only < to { (only, only + 1) } else { (from, from) }
  }

  (from, to)
}

// The harm that a list could do is to leave out the right answer.
pub proof fn the_true_number_fits(
  crossword: Crossword,
  sheet: Sheet,
  solution: Grid,
  ticket: Ticket,
  number: Number,
) {
  require solves(solution, crossword) and leads_to(sheet, solution, crossword)
  require has_number(solution, crossword, ticket, number)
  claim fits(crossword, sheet, ticket, number)
}
