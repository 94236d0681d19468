fn pad_with(digit: Int) -> Pad {
  var pad = Pad.blank(4)
  pad.write(0, digit)
  pad
}

fn steady(seed: Seed) -> Choice { Choice { seed, grade: :steady } }

test "a grid is kept for its own seed, grade and size" {
  var shelf = Shelf()
  shelf.put(steady(1), pad_with(3))
  shelf.put(steady(1), pad_with(4))
  expect shelf.pad_for(steady(1), 4) == pad_with(4)
  expect shelf.pad_for(steady(2), 4).is_blank() and shelf.pad_for(steady(1), 9).is_blank()
  expect shelf.pad_for(Choice { seed: 1, grade: :tricky }, 4).is_blank()
}

test "a full shelf drops the grid that was written in longest ago" {
  var shelf = Shelf()
  for seed in 1..=100 { shelf.put(steady(seed), pad_with(3)) }
  shelf.put(steady(1), pad_with(4))
  shelf.put(steady(101), pad_with(5))
  shelf.put(steady(102), Pad.blank(4))
  expect shelf.pad_for(steady(2), 4).is_blank()
  expect shelf.pad_for(steady(1), 4) == pad_with(4) and shelf.pad_for(steady(3), 4) == pad_with(3)
}
