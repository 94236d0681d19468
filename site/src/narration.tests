import ./puzzle { Grade, Puzzle }
import ./raffle { Relative, Winner, draw_raffle }
import ./samples { small, written }
import ./setter { Seed }
import ./solver
import ./trial { Question }

fn small_raffle() -> Raffle {
  plan = solver.work_through(small(), 2).map(step => step.tickets)
  relatives: List<Relative> = [:grandma, :uncle, :dad, :mum, :ada, :ivy]
  Raffle {
    seed: 1,
    puzzle: Puzzle.of(small(), 0, plan) else panic("it's a fair puzzle"),
    surname: "Smiths",
    winners: relatives.map(relative => Winner { relative, prize: "jam" }),
  }
}

fn told(rows: Str, tickets: [Ticket]) -> List<Text> {
  step = Step.of(small(), written(rows), tickets) else panic("there are a few ways")
  stages(small_raffle(), step).flat_map(stage => [stage.text, stage.outcome])
    + [conclusion(small_raffle(), step)]
}

test "a step tells each ticket in turn, with the clues that come into play" {
  expect told("..# ... #..", [0, 2]) == [
    "Grandma’s ticket, 1 Across, has two digits. Grandma’s is a cube.",
    "That leaves 27 and 64.",
    "Dad’s ticket, 5 Across, has two digits. Dad’s is three times Grandma’s.",
    "That leaves 1 way to fill the two.",
    "So Grandma’s is 27 and Dad’s is 81.",
  ]
}

test "a finished ticket is given with its number, even where the clue is its own" {
  expect told("..# ... #81", [0])[..2] == [
    "Grandma’s ticket, 1 Across, has two digits. Grandma’s is a cube. Dad’s 81 is three times Grandma’s.",
    "That leaves only 27.",
  ]
}

test "a step with several ways concludes only what they share" {
  expect told(".7# ... #..", [0, 3])[2..] == [
    "Mum’s ticket, 1 Down, has two digits, and crosses Grandma’s. Mum’s is a triangular number.",
    "That leaves 2 ways to fill the two.",
    "Whichever it is, Grandma’s is 27 and Mum’s reads 2_.",
  ]
}

test "a general rule is mentioned where it strikes a number out" {
  expect told("..# ... #..", [3])[0]
    .ends_with("It can’t put a zero at the start of another ticket.")
  expect told("41# ... #.1", [5])[0]
    .ends_with("Ivy’s is a prime. It can’t be the same as another ticket.")
}

test "a real raffle's explanation can be told, and gives each ticket that it settles its true number" {
  set_time_limit(120s)
  raffle = draw_raffle(each(1..=3), Grade.all[each(0..4)])
  numbers = raffle.puzzle.crossword.numbers_in(raffle.puzzle.answer)
  for step in raffle.puzzle.steps {
    truth = step.tickets.filter_map(ticket => numbers[ticket])
    expect step.rows.has(truth) and stages(raffle, step).size == step.width()
    for at, ticket in step.tickets {
      if step.rows.all(row => row[at] == truth[at]) {
        expect conclusion(raffle, step).contains("{raffle.whose(ticket)} is {truth[at]}")
      }
    }
  }
}

test "a step's rows, and what each stage says is left, are what plain trial finds" (seed: Seed) {
  set_time_limit(120s)
  raffle = draw_raffle(seed, Grade.all[seed % 3])
  for step in raffle.puzzle.steps {
    for at, stage in stages(raffle, step) {
      tickets = step.tickets[..=at]
      question = Question { crossword: raffle.puzzle.crossword, grid: step.before, tickets }
      if question.empty_squares().size > 5 { break }
      rows = question.ways()
      figures =
        stage.outcome.words().list().filter_map(word => word.trim_chars(ascii_set(",.")).to_int())
      expect figures == if at == 0 { rows.map(row => Int(row[0])) } else { [rows.size] }
      expect stage.rows == rows
      if tickets == step.tickets { expect step.rows == rows }
    }
  }
}

test "a step gives each clue that it rests on, once, and no other" (seed: Seed) {
  set_time_limit(120s)
  raffle = draw_raffle(seed, Grade.all[seed % 3])
  crossword = raffle.puzzle.crossword
  for step in raffle.puzzle.steps {
    text = stages(raffle, step).map(stage => stage.text).join(" ")
    numbers = crossword.numbers_in(step.before)
    for owner, clue in crossword.clues {
      unfinished = ([owner] + clue.relatives()).filter(ticket => numbers[ticket] is none)
      is_used = not unfinished.is_empty() and unfinished.all(ticket => step.tickets.has(ticket))
      times_given = text.split_text(". {named(raffle, step, owner)} is ").list().size - 1
      expect times_given == if is_used { 1 } else { 0 }
    }
  }
}
