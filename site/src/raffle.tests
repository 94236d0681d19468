import codec
import sha256
import ./hint
import ./narration
import ./strikes { Strikes }
import ./wording

fn expect_the_story_fits(raffle: Raffle) {
  clues = raffle.puzzle.crossword.clues
  relatives = raffle.winners.map(winner => winner.relative)
  ticket_of =
    Map.of(raffle.puzzle.crossword.layout.tickets(), ticket => (relatives[ticket], ticket))
  expect ticket_of.size == clues.size
  expect ticket_of.get(:grandma) == raffle.puzzle.opening
  expect clues[ticket_of.get(:uncle) else panic("no uncle")] is :made(:sum, _, _)

  ivy = ticket_of.get(:ivy) else panic("no twin")
  expect clues[ticket_of.get(:ada) else panic("no twin")] == :linked(:reversal, ivy)
  expect Set.of(raffle.winners.map(winner => winner.prize)).size == clues.size
}

test "each part of the story goes to the relative that it's told of" {
  expect_the_story_fits(draw_raffle(each(1..=6), each(Grade.gentle, Grade.steady)))
}

test "so it does in any raffle, which opens at Grandma's ticket" (seed: Seed) {
  set_time_limit(120s)
  raffle = draw_raffle(seed, Grade.all[seed % 3])
  expect_the_story_fits(raffle)
  expect raffle.puzzle.steps[0].tickets.any(ticket => raffle.relative(ticket) == :grandma)
  expect 1 <= raffle.puzzle.crossword.clues.count(clue => clue is :own(_)) <= 2
}

// All that a raffle says: its story, its clues, its explanation, and the hints from one right
// digit.
fn transcript(raffle: Raffle) -> Text {
  puzzle = raffle.puzzle
  var lines: List<Text> = [raffle.surname]
  for ticket, winner in raffle.winners {
    clue = wording.phrase(puzzle.crossword.clues[ticket]).map(piece => match piece {
      :words(words) => words
      :ticket(other) => raffle.whose(other)
    })

    lines.push("{raffle.whose(ticket)} is {clue.join("")}, and won {winner.prize}")
  }

  var steps = copy puzzle.steps, grid = puzzle.crossword.blank()
  square = puzzle.crossword.layout.squares()[3]
  grid[square] = puzzle.answer[square]
  while hint.hint_for(puzzle, grid, Strikes()) is some(:next(step)) {
    grid = step.after
    steps.push(step)
  }

  for step in steps {
    lines.extend(step.tickets.map(ticket => raffle.whose(ticket)))
    lines.extend(step.rows.flatten().map(number => "{number}"))
    lines.push(narration.conclusion(raffle, step))
  }

  lines.join("\n")
}

// If one of these changes, so do the raffles that people have shared and saved.
test "a number and a grade give the raffle, hints and explanation that they always have" {
  set_time_limit(120s)
  (grade, digest) = each(
    (Grade.gentle, "e319d1125bde0fbb"),
    (Grade.steady, "f9095ce8aa469176"),
    (Grade.tricky, "e52cfe26e0920bac"),
    (Grade.fiendish, "a66a03d0b29bf91e"),
  )

  told = [1, 4, 8].map(seed => transcript(draw_raffle(seed, grade))).join("\n")
  expect codec.hex(sha256.sha256(told)[..8]) == digest
}

// A change that only touches one raffle in ten could slip past those twelve.
test "so does each day of January 2027" {
  set_time_limit(120s)
  (grade, digest) = each(
    (Grade.gentle, "75ec4c0fc573cba5"),
    (Grade.steady, "6254bbea3c6c59f3"),
    (Grade.tricky, "02e13d0adcb56c1b"),
  )

  told = List.filled_by(31, day => transcript(draw_raffle(20_270_101 + day, grade))).join("\n")
  expect codec.hex(sha256.sha256(told)[..8]) == digest
}
