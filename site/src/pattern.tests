import ./samples { drawn, written }

test "skipping comes to just the numbers that match, in a few moves each" {
  layout = drawn(["....", "#.##"]) else panic("it's a fair grid")
  wanted = Pattern.of(layout, written("3..7"), layout.entries[0])
  var found = List<Int>(), next = 1000, moves = 0
  while Number.of(next) is some(number) {
    next = wanted.skip_from(number)
    moves += 1
    if next == number {
      found.push(number)
      next += 1
    }
  }

  // The hundreds begin a ticket down, so they can't be 0.
  expect found == List.filled_by(90, at => 3107 + 10 * at)
  expect moves < 300
}
