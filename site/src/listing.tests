import random
import ./puzzle { Grade }
import ./setter { Seed }
import ./trial { Question }

fn expect_the_model_agrees(question: Question) {
  rows = question.ways()
  listed = list_ways(question.crossword, question.grid, question.tickets)
  if rows.size > 200 {
    expect listed == :too_many
  } else {
    expect listed is :every_way(ways) and ways.rows() == rows
  }
}

test "any tickets, in any order and with any digits, have the ways that plain trial finds" (
  seed: Seed,
) {
  set_time_limit(120s)
  var rng = random.new(seed)
  puzzle = setter.set_puzzle(seed, if seed % 2 == 0 { :gentle } else { :steady })
  for _ in 0..10 {
    expect_the_model_agrees(trial.random_question(edit rng, puzzle))
  }
}

test "so do the tickets of each clue on an empty grid, where the model can try them all" {
  set_time_limit(120s)
  crossword = setter.set_puzzle(each(4, 8), Grade.all[each(0..3)]).crossword
  for owner in crossword.layout.tickets() {
    question = Question { crossword, grid: crossword.blank(), tickets: crossword.tickets_in(owner) }
    if question.empty_squares().size <= 6 { expect_the_model_agrees(question) }
  }
}
