import random
import ./puzzle { Grade }
import ./setter { Seed }

test "from any right digits, hints lead to the answer and are no harder than the grade" {
  set_time_limit(120s)
  puzzle = setter.set_puzzle(each(1, 2), Grade.all[each(0..4)])
  for seed in 0..10 {
    var rng = random.new(seed)
    var grid = puzzle.answer.map(digit => if rng.below(10) < seed { digit } else { none })
    while hint_for(puzzle, grid, Strikes()) is some(hint) {
      :next(step) = hint else panic("no digit is wrong")
      expect step.width() <= puzzle.grade.width and step.before == grid and step.after != grid
      grid = step.after
    }

    expect grid == puzzle.answer
  }
}

test "in any raffle, a player who mixes hints with guesses is always helped" (seed: Seed) {
  set_time_limit(120s)
  var rng = random.new(seed)
  puzzle = setter.set_puzzle(seed, Grade.all[seed % 3])
  squares = puzzle.crossword.layout.squares()
  var grid = puzzle.crossword.blank()
  while grid != puzzle.answer {
    guessed = squares[rng.below(squares.size)]
    if rng.below(2) == 0 and grid[guessed] is none { grid[guessed] = rng.below(10) }
    if grid == puzzle.answer { break }
    wrong =
      squares.filter(square => grid[square] is not none and grid[square] != puzzle.answer[square])
    match hint_for(puzzle, grid, Strikes()) else panic("there's no hint") {
      :mistakes(crossed_out) => {
        expect crossed_out == wrong and not wrong.is_empty()
        grid[guessed] = puzzle.answer[guessed]
      }
      :wrongly_struck(_) => panic("nothing is struck")
      :next(step) => {
        expect wrong.is_empty() and not step.squares().is_empty()
        grid = step.after
      }
    }
  }

  expect hint_for(puzzle, grid, Strikes()) is none
}

test "strikes change a hint only if the digits are right and a true number is struck" (seed: Seed) {
  set_time_limit(120s)
  var rng = random.new(seed), strikes = Strikes(), wrong = List<Ticket>()
  puzzle = setter.set_puzzle(seed, Grade.all[seed % 2])
  truths = puzzle.crossword.numbers_in(puzzle.answer).filter_map(it => it)
  for ticket, truth in truths {
    strikes.strike(ticket, truths.filter(other => other != truth))
    if rng.below(8) == 0 {
      strikes.toggle(ticket, truth)
      wrong.push(ticket)
    }
  }

  var grid = puzzle.answer.map(digit => if rng.below(4) < seed % 5 { digit } else { none })
  if rng.below(3) == 0 { grid[puzzle.crossword.layout.squares()[0]] = 0 }
  unstruck = hint_for(puzzle, grid, Strikes())
  if wrong.is_empty() or unstruck is some(:mistakes(_)) {
    expect hint_for(puzzle, grid, strikes) == unstruck
  } else {
    expect hint_for(puzzle, grid, strikes) == :wrongly_struck(wrong)
  }
}
