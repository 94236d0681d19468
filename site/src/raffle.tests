test "each part of the story goes to the relative that it's told of" {
  raffle = draw_raffle(each(1..=6), each(Grade.gentle, Grade.steady))
  clues = raffle.puzzle.crossword.clues
  relatives = raffle.winners.map(winner => winner.relative)
  ticket_of =
    Map.of(raffle.puzzle.crossword.layout.tickets(), ticket => (relatives[ticket], ticket))
  expect ticket_of.size == clues.size
  expect ticket_of.get(:grandma) == raffle.puzzle.opening
  expect clues[ticket_of.get(:uncle) else panic("no uncle")] is :made(:sum, _, _)

  ivy = ticket_of.get(:ivy) else panic("no twin")
  expect clues[ticket_of.get(:ada) else panic("no twin")] == :linked(:reversal, ivy)
  expect Set.of(raffle.winners.map(winner => winner.prize)).size == clues.size
}
