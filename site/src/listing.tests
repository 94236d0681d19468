import random { Rng }
import ./clue { Clue }
import ./grading
import ./maybes { Maybes }
import ./pad { Mark, Pad }
import ./puzzle { Grade }
import ./samples { drawn, written }
import ./setter { Seed }
import ./strikes { Strikes }
import ./trial { Question }

fn expect_the_model_agrees(question: Question) {
  rows = question.ways()
  listed = list_ways(question.crossword, question.grid, Notes {}, question.tickets)
  if rows.size > 200 {
    expect listed == :too_many
  } else {
    expect listed is :every_way(ways) and ways.rows() == rows
  }
}

test "any tickets, in any order and with any digits, have the ways that plain trial finds" (
  seed: Seed,
) {
  set_time_limit(120s)
  var rng = random.new(seed)
  puzzle = setter.set_puzzle(seed, if seed % 2 == 0 { :gentle } else { :steady })
  for _ in 0..10 {
    expect_the_model_agrees(trial.random_question(edit rng, puzzle))
  }
}

test "so do the tickets of each clue on an empty grid, where the model can try them all" {
  set_time_limit(120s)
  crossword = setter.set_puzzle(each(4, 8), Grade.all[each(0..3)]).crossword
  for owner in crossword.layout.tickets() {
    question = Question { crossword, grid: crossword.blank(), tickets: crossword.tickets_in(owner) }
    if question.empty_squares().size <= 6 { expect_the_model_agrees(question) }
  }
}

// Strikes some of every ticket's numbers, in the group or not: none, a few or nearly all.
fn random_strikes(edit rng: Rng, crossword: Crossword) -> Strikes {
  var strikes = Strikes()
  for ticket, entry in crossword.layout.entries {
    tenths = [0, 2, 9][rng.below(3)]
    var numbers = List<Number>()
    for number in arithmetic.lowest(entry.length())..=arithmetic.highest(entry.length()) {
      if rng.below(10) < tenths { numbers.push(number) }
    }

    strikes.strike(ticket, numbers)
  }

  strikes
}

// Plain trial's rows, without those that have a struck number.
fn rows_left(question: Question, strikes: Strikes, maybes: [List<Digit>]) -> List<List<Number>> {
  question.ways(maybes)
    .filter(row => not row.size.any_below(at => strikes.has(question.tickets[at], row[at])))
}

fn shared_squares(question: Question, rows: [List<Number>]) -> List<Square> {
  question.empty_squares().filter(square => {
    var digits = Set<Int>()
    for column, ticket in question.tickets {
      at = question.crossword.layout.entries[ticket].squares.find(square) else continue
      for row in rows { digits.add(arithmetic.digits(row[column])[at]) }
    }

    digits.size == 1
  })
}

test "with any strikes and maybes, the lists and highlights are what's left of plain trial's" (
  seed: Seed,
) {
  set_time_limit(120s)
  var rng = random.new(seed)
  puzzle = setter.set_puzzle(seed, if seed % 2 == 0 { :gentle } else { :steady })
  for _ in 0..5 {
    question = trial.random_question(edit rng, puzzle)
    (crossword, grid) = (question.crossword, question.grid)
    strikes = random_strikes(edit rng, crossword)
    noted = trial.random_maybes(edit rng, puzzle)
    pad = Pad {
      marks: List.filled_by(grid.size, at => Mark { digit: grid[at], maybes: noted[at] }),
    }

    for is_on in [false, true] {
      notes = Notes { strikes, maybes: pad.maybes_in_use(is_on) }
      maybes = if is_on { noted[..] } else { noted[..0] }
      rows = rows_left(question, strikes, maybes)
      listed = list_ways(crossword, grid, notes, question.tickets)
      if rows.size > 200 {
        expect listed == :too_many
      } else {
        expect listed is :every_way(ways)
          and ways.rows() == rows
          and highlighted(ways, grid) == shared_squares(question, rows)
      }

      ticket = question.tickets[0]
      alone = Question { ..question, tickets: [ticket] }
      singles = rows_left(alone, strikes, maybes)
      expect numbers_left(crossword, grid, notes, ticket) == singles.map(row => row[0])
      expect list_alone(crossword, grid, notes, ticket) == TicketList {
        numbers: alone.ways(maybes).map(row => row[0]),
        left: singles.map(row => row[0]),
        highlighted: shared_squares(alone, singles),
      }
    }
  }
}

fn crossword_of(rows: [Str], clues: List<Clue>) -> Crossword {
  Crossword { layout: drawn(rows) else panic("it's a fair grid"), clues }
}

test "200 ways are listed, and 201 are too many" {
  rows = ["..#", "###", "..#", "###", "..."]

  // 40 pairs are 50 apart, and five Fibonacci numbers have three digits.
  just = crossword_of(rows, [:linked(:more_by(50), 1), :linked(:less_by(50), 0), :own(:fibonacci)])
  expect list_ways(just, just.blank(), Notes {}, [0, 1, 2]) is :every_way(ways)
    and ways.rows().size == 200

  // 67 pairs are 23 apart, and three powers of two have three digits.
  over =
    crossword_of(rows, [:linked(:more_by(23), 1), :linked(:less_by(23), 0), :own(:power_of(2))])
  expect list_ways(over, over.blank(), Notes {}, [0, 1, 2]) == :too_many

  // Only the ways that are left count. One strike takes a pair away, with its three ways.
  var strikes = Strikes()
  strikes.toggle(1, 10)
  expect list_ways(over, over.blank(), Notes { strikes }, [0, 1, 2]) is :every_way(left)
    and left.rows().size == 198

  // Nor do those that go against a maybe. Ten of the pairs start in the nineties.
  expect list_ways(over, over.blank(), Notes { maybes: Maybes { by_square: [[9]] } }, [0, 1, 2])
      is :every_way(nineties)
    and nineties.rows().size == 30
}

test "a ticket that nothing limits has all 9,000 numbers listed, from the smallest up" {
  long = crossword_of(["....", "####", "...."], [:linked(:multiple, 1), :linked(:divisor, 0)])
  expect list_alone(long, long.blank(), Notes {}, 0).numbers.map(it => Int(it))
    == List.filled_by(9000, at => 1000 + at)
}

test "two tickets get their answer even if nine million pairs have to be tried" {
  set_time_limit(120s)
  long = crossword_of(["....", "####", "...."], [:linked(:multiple, 1), :linked(:divisor, 0)])
  expect list_ways(long, written("1... #### ...."), Notes {}, [0, 1])
    == :every_way(Ways { tickets: [0, 1], sheets: [] })
}

test "no group is given up on the empty grid of a typical raffle" {
  set_time_limit(120s)
  (seed, grade) = each((8, Grade.tricky), (4, Grade.steady))
  crossword = setter.set_puzzle(seed, grade).crossword
  for tickets in grading.groups_of(each(3, 4), crossword.layout.tickets()) {
    expect list_ways(crossword, crossword.blank(), Notes {}, tickets) != :gave_up
  }
}
