import ./storing { pad_with, steady }

test "a grid is kept for its own seed and grade" {
  var shelf = Shelf([])
  shelf.put(steady(1), pad_with(3))
  shelf.put(steady(1), pad_with(4))
  expect shelf.pad_for(steady(1)) == pad_with(4)
  expect shelf.pad_for(steady(2)).is_blank()
  expect shelf.pad_for(Choice { seed: 1, grade: :tricky }).is_blank()
}

test "a full shelf drops the grid that was written in longest ago" {
  var shelf = Shelf([])
  for seed in 1..=100 { shelf.put(steady(seed), pad_with(3)) }
  shelf.put(steady(1), pad_with(4))
  shelf.put(steady(101), pad_with(5))
  shelf.put(steady(102), Pad.blank(25))
  expect shelf.pad_for(steady(2)).is_blank()
  expect shelf.pad_for(steady(1)) == pad_with(4) and shelf.pad_for(steady(3)) == pad_with(3)
}

test "a grid that has only strikes is kept" {
  var shelf = Shelf([]), pad = pad_with(0)
  pad.strikes.value.toggle(3, 19)
  shelf.put(steady(1), pad)
  expect shelf.pad_for(steady(1)) == pad
}
