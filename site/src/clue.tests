test "each link holds of an example, and not of a near miss" {
  examples: List<(Link, Number, Number, Number)> = [
    (:reversal, 321, 312, 123),
    (:times(3), 75, 50, 25),
    (:divided_by(4), 25, 24, 100),
    (:more_by(5), 30, 20, 25),
    (:less_by(5), 20, 30, 25),
    (:square, 144, 24, 12),
    (:root, 12, 72, 144),
    (:digit_sum, 17, 72, 98),
    (:digit_product, 72, 17, 98),
    (:multiple, 96, 12, 24),
    (:divisor, 12, 96, 24),
    (:shuffle, 211, 221, 112),
  ]
  for (link, right, wrong, other) in examples {
    expect link.holds(right, other) and not link.holds(wrong, other)
  }
}

test "a reversal can't lose a zero" {
  expect not Link.reversal.holds(21, 120) and not Link.reversal.holds(120, 21)
}

test "a clue has no verdict until all of its numbers are known" {
  clue = Clue.made(:difference, 1, 2)
  expect clue.verdict(0, [30, 50, none]) is none
  expect clue.verdict(0, [none, 50, 20]) is none
  expect clue.verdict(0, [30, 50, 20]) == true
  expect clue.verdict(0, [30, 20, 50]) == false
  expect Clue.made(:sum, 1, 2).verdict(0, [70, 50, 20]) == true
  expect Clue.made(:product, 1, 2).verdict(0, [1000, 50, 20]) == true
  expect Clue.own(:square).verdict(1, [none, 50]) == false
}
