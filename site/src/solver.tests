import random
import ./puzzle { Grade }
import ./samples { small, small_answer, written }
import ./setter { Seed }
import ./trial { Question }

test "the small crossword opens with two tickets together" {
  expect easiest_step(small(), small().blank(), 1) is none
  expect easiest_step(small(), small().blank(), 4)?.tickets == some([0, 2])
}

test "a narrow step is preferred to a wide one" {
  expect easiest_step(small(), written("2.# ... #.."), 4)?.tickets == some([0])
}

test "the steps follow on from each other, and end at the answer" {
  steps = work_through(small(), 2)
  expect steps.last()?.after == written(small_answer)
  for at in 1..steps.size { expect steps[at].before == steps[at - 1].after }
}

fn expect_the_model_agrees(question: Question) {
  rows = question.ways()
  listed = ways_to_fill(question.crossword, question.grid, question.tickets, 200)
  expect listed.map(ways => ways.rows()) == if rows.size > 200 { none } else { some(rows) }
}

test "any tickets, in any order and with any digits, have the ways that plain trial finds" (
  seed: Seed,
) {
  set_time_limit(120s)
  var rng = random.new(seed)
  puzzle = setter.set_puzzle(seed, if seed % 2 == 0 { :gentle } else { :steady })
  for _ in 0..10 {
    expect_the_model_agrees(trial.random_question(edit rng, puzzle))
  }
}

test "so do the tickets of each clue on an empty grid, where the model can try them all" {
  set_time_limit(120s)
  crossword = setter.set_puzzle(each(4, 8), Grade.all[each(0..3)]).crossword
  for owner in crossword.layout.tickets() {
    question = Question { crossword, grid: crossword.blank(), tickets: crossword.tickets_in(owner) }
    if question.empty_squares().size <= 6 { expect_the_model_agrees(question) }
  }
}
