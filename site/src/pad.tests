test "maybes are kept in order, and a second press takes one away" {
  var pad = Pad.blank(1)
  for digit in [7, 2, 5, 7] { pad.toggle_maybe(0, digit) }
  expect pad.marks[0].maybes == [2, 5] and pad.grid() == [none]
}

test "rubbing out a digit brings back the maybes under it" {
  var pad = Pad.blank(1)
  pad.toggle_maybe(0, 3)
  pad.write(0, 4)
  pad.rub_out(0)
  expect pad.marks[0] == Mark { maybes: [3] }
  pad.rub_out(0)
  expect pad.is_blank()
}

test "a maybe takes the place of a digit, even if it was already underneath" {
  var pad = Pad.blank(1)
  pad.toggle_maybe(0, 3)
  pad.write(0, 4)
  pad.toggle_maybe(0, 3)
  expect pad.marks[0] == Mark { maybes: [3] }
}

test "maybes are in use only while the switch is on, and not under a digit" {
  var pad = Pad.blank(3)
  for square in 0..2 { pad.toggle_maybe(square, 3) }
  pad.write(1, 4)
  expect pad.maybes_in_use(true) == Maybes { by_square: [[3], [], []] }
  expect pad.maybes_in_use(false) == Maybes {}
}
