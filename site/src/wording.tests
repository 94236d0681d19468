fn said(clue: Clue) -> Text {
  phrase(clue)
    .map(piece => match piece {
      :words(text) => text
      :ticket(ticket) => "#{ticket}"
    })
    .join("")
}

test "each clue says what it means" {
  expect said(:own(:power_of(3))) == "a power of 3"
  expect said(:linked(:reversal, 1)) == "the reverse of her twin #1"
  expect said(:linked(:times(2), 1)) == "twice #1"
  expect said(:linked(:times(9), 1)) == "nine times #1"
  expect said(:linked(:divided_by(2), 1)) == "half of #1"
  expect said(:linked(:divided_by(9), 1)) == "a ninth of #1"
  expect said(:linked(:more_by(7), 1)) == "7 more than #1"
  expect said(:linked(:less_by(7), 1)) == "7 less than #1"
  expect said(:made(:sum, 1, 2)) == "the sum of #1 and #2"
  expect said(:made(:difference, 2, 1)) == "#2 minus #1"
  expect said(:made(:product, 1, 2)) == "#1 times #2"
}

test "no two clues have the same words" (a: Clue, b: Clue) {
  expect (said(a) == said(b)) == (a == b)
}

expect listed(["a"]) == "a" and listed(["a", "b", "c"]) == "a, b and c"
