const entry = Entry { direction: :down, label: 1, squares: [1, 3, 5] }

test "each digit of a number has to be among its square's maybes, if that has any" {
  maybes = Maybes { by_square: [[9], [4, 8], [9], [], [9], [0]] }
  expect maybes.bear_on(entry) and maybes.agree_with(entry, each(400, 470, 890))
  expect not maybes.agree_with(entry, each(500, 804, 940, 999))
}

test "maybes in other squares don't count" {
  maybes = each(Maybes {}, Maybes { by_square: [[9], [], [9]] })
  expect not maybes.bear_on(entry) and maybes.agree_with(entry, 123)
}
