import ./layout

test "a draft's clues name only other tickets, and keep within their quotas" (seed: u32) {
  var rng = random.new(seed)
  found = draft(edit rng, layout.random_layout(edit rng, 4, 4, 8), :fibonacci) else return
  clues = found.crossword.clues
  expect clues[found.opening] is :own(_)
  expect clues.count(clue => clue is :linked(:reversal, _)) <= 1
  expect clues.count(clue => clue is :own(_)) <= 2
  for owner, clue in clues { expect not clue.names(owner) }
}

test "the clues of a draft are true of the numbers that were placed" {
  var rng = random.new(1)
  shape = layout.random_layout(edit rng, 5, 5, 10)
  crossword = Crossword { layout: shape, clues: shape.entries.map(_ => Clue.own(:prime)) }
  var drafter = Drafter { crossword, sheet: Sheet.of(crossword, crossword.blank()) }
  expect drafter.place(edit rng, 0, :own(:square), :own)
  while drafter.next_ticket(edit rng) is some(ticket) and drafter.place_somehow(edit rng, ticket) {
    expect drafter.crossword.standing(drafter.sheet.grid, ticket) == :sound
  }

  expect drafter.placed.size >= 5
}

test "an opening with too many numbers is given up" (seed: u32) {
  var rng = random.new(seed)
  expect draft(edit rng, layout.random_layout(edit rng, 4, 4, 8), :prime) is none
}
