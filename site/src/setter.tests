import ./clue { Ticket }
import ./crossword { Grid }
import ./fitting { Sheet }

// Whether there's any way to fill these tickets, by plain trial.
fn can_fill(crossword: Crossword, sheet: Sheet, tickets: [Ticket]) -> Bool {
  ticket = tickets.first() else return true
  if tickets.any(it => fitting.fitting(crossword, sheet, it, limit: 0) is not none) { return false }
  if tickets.size == 1 { return true }
  numbers = fitting.fitting(crossword, sheet, ticket) else panic("there's no limit")
  numbers.any(
    number => can_fill(crossword, sheet.supposing(crossword, ticket, number), tickets[1..])
  )
}

// Writes every digit that any `width` tickets settle, however many ways they have, until none is
// left.
fn furthest_with(puzzle: Puzzle, width: Size) -> Grid {
  crossword = puzzle.crossword
  var grid = crossword.blank()
  loop {
    known = Sheet.of(crossword, grid)
    open = solver.open_tickets(crossword, grid)
    for group in grading.groups_of(min(width, open.size), open) {
      for square in group.flat_map(ticket => crossword.layout.entries[ticket].squares) {
        if grid[square] is none and not can_differ(puzzle, known, group, square) {
          grid[square] = puzzle.answer[square]
        }
      }
    }

    if grid == known.grid { return grid }
  }
}

fn can_differ(puzzle: Puzzle, known: Sheet, group: [Ticket], square: Size) -> Bool {
  // Starting with the ticket that has the square saves a lot of wasted trials.
  ordered =
    group.sorted_by(ticket => not puzzle.crossword.layout.entries[ticket].squares.has(square))
  10.any_below(digit => {
    var sheet = copy known
    sheet.grid[square] = digit
    digit != puzzle.answer[square] and can_fill(puzzle.crossword, sheet, ordered)
  })
}

test "a puzzle can't be solved with fewer tickets together than its grade says" {
  set_time_limit(120s)
  grade = each(Grade.steady, Grade.tricky, Grade.fiendish)
  puzzle = set_puzzle(each(1..=3), grade)
  expect furthest_with(puzzle, grade.width - 1) != puzzle.answer
}

test "that plain solver does solve a puzzle, given its grade's width" {
  puzzle = set_puzzle(each(1..=3), each(Grade.gentle, Grade.steady))
  expect furthest_with(puzzle, puzzle.grade.width) == puzzle.answer
}

test "every puzzle starts at its opening, and has a family to match the story" {
  set_time_limit(120s)
  puzzle = set_puzzle(each(1, 2, 20_270_108, 99_999_999), Grade.all[each(0..4)])
  clues = puzzle.crossword.clues
  expect puzzle.steps[0].tickets.has(puzzle.opening)
  expect puzzle.crossword.layout.size() == grid_size and clues.size == ticket_count
  expect clues.count(clue => clue is :linked(:reversal, _)) == 1
  expect clues.any(clue => clue is :made(:sum, _, _))
  for ticket, clue in clues {
    expect not clue.relatives().is_empty() or clues.any(other => other.relatives().has(ticket))
  }

  for step in puzzle.steps {
    expect 1 <= step.rows.size <= 12 and step.after != step.before
  }
}

test "a seed always sets the same puzzle, and another seed sets another" {
  expect set_puzzle(7, :steady) == set_puzzle(7, :steady)
  answers = List.filled_by(20, seed => set_puzzle(seed + 1, :gentle).answer)
  expect Set.of(answers).size == 20
}

test "Gentle 19 isn't Gentle 113 again, nor 116 341, and each of their steps has one ticket" {
  (one, other) = each((19, 113), (116, 341))
  (first, second) = (set_puzzle(one, :gentle), set_puzzle(other, :gentle))
  expect first.answer != second.answer
  expect (first.steps + second.steps).all(step => step.tickets.size == 1)
}
