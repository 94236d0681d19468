import random
import ./puzzle { Grade }
import ./setter

test "from any right digits, hints lead to the answer and are no harder than the grade" {
  set_time_limit(120s)
  puzzle = setter.set_puzzle(each(1, 2), Grade.all[each(0..4)])
  for seed in 0..10 {
    var rng = random.new(seed)
    var grid = puzzle.answer.map(digit => if rng.below(10) < seed { digit } else { none })
    while hint_for(puzzle, grid) is some(hint) {
      :next(step) = hint else panic("no digit is wrong")
      expect step.width() <= puzzle.grade.width and step.before == grid and step.after != grid
      grid = step.after
    }

    expect grid == puzzle.answer
  }
}
