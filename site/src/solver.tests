import random
import ./puzzle { Grade }
import ./samples { small, small_answer, written }
import ./setter { Seed }

test "the small crossword opens with two tickets together" {
  expect easiest_step(small(), small().blank(), 1) is none
  expect easiest_step(small(), small().blank(), 4)?.tickets == some([0, 2])
}

test "a narrow step is preferred to a wide one" {
  expect easiest_step(small(), written("2.# ... #.."), 4)?.tickets == some([0])
}

test "the steps follow on from each other, and end at the answer" {
  steps = work_through(small(), 2)
  expect steps.last()?.after == written(small_answer)
  for at in 1..steps.size { expect steps[at].before == steps[at - 1].after }
}

// The fewest tickets that fill a square, found by trying them in every order that begins with
// these.
fn narrowest(crossword: Crossword, grid: Grid, first: [Ticket], widest: Size) -> Size? {
  taken = try Step.of(crossword, grid, first)
  if taken.after != grid { return first.size }
  if first.size == widest { return none }
  open_tickets(crossword, grid)
    .filter(ticket => not first.has(ticket))
    .filter_map(ticket => narrowest(crossword, grid, first.list() + [ticket], widest))
    .min()
}

test "trying each group once finds as narrow a step as trying it in every order" (seed: Seed) {
  set_time_limit(120s)
  var rng = random.new(seed)
  puzzle = setter.set_puzzle(seed, Grade.all[seed % 3])
  for step in puzzle.steps {
    var grid = copy step.before
    square = puzzle.crossword.layout.squares()[rng.below(10)]
    grid[square] = if rng.below(2) == 0 { puzzle.answer[square] } else { none }
    expect easiest_step(puzzle.crossword, grid, 3)?.width()
      == narrowest(puzzle.crossword, grid, [], 3)
  }
}
