import ./samples { small, small_answer, written }

test "the small crossword opens with two tickets together" {
  expect easiest_step(small(), small().blank(), 1) is none
  expect easiest_step(small(), small().blank(), 4)?.tickets == some([0, 2])
}

test "a narrow step is preferred to a wide one" {
  expect easiest_step(small(), written("2.# ... #.."), 4)?.tickets == some([0])
}

test "the steps follow on from each other, and end at the answer" {
  steps = work_through(small(), 2)
  expect steps.last()?.after == written(small_answer)
  for at in 1..steps.size { expect steps[at].before == steps[at - 1].after }
}
