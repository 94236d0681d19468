// A slow, plain model of the ways to fill some tickets, and questions to put to it.
import random { Rng }
import ./arithmetic { Digit, Number }
import ./clue { Ticket }
import ./crossword { Crossword, Grid, number_in }
import ./layout { Square }
import ./puzzle { Puzzle }

pub data Question { crossword: Crossword, grid: Grid, tickets: List<Ticket> }

fn Question.squares(self) -> List<Square> {
  @crossword.layout.squares()
    .filter(square => @tickets.any(it => @crossword.layout.entries[it].squares.has(square)))
}

pub fn Question.empty_squares(self) -> List<Square> {
  @squares().filter(square => @grid[square] is none)
}

// Every way in order, found by trying all ten digits in each of the tickets' empty squares. One
// that has maybes takes only those.
pub fn Question.ways(self, maybes: [List<Digit>] = []) -> List<List<Number>> {
  layout = @crossword.layout
  empty = @empty_squares()
  noted = empty.filter(square => square < maybes.size and not maybes[square].is_empty())
  starts = @squares().filter(square => layout.starts_a_ticket(square))
  owners =
    layout.tickets().filter(it => @crossword.tickets_in(it).any(named => @tickets.has(named)))

  // Other tickets count only if the player has finished them.
  var numbers = @crossword.numbers_in(@grid), filled = copy @grid, rows = List<List<Number>>()
  for code in 0..10.pow(empty.size) {
    var rest = code
    for square in empty {
      filled[square] = rest % 10
      rest /= 10
    }

    if starts.any(square => filled[square] == 0) { continue }
    if noted.any(square => maybes[square].all(digit => digit != filled[square])) { continue }
    for ticket in @tickets { numbers[ticket] = number_in(filled, layout.entries[ticket]) }
    if owners.any(owner => @crossword.clues[owner].verdict(owner, numbers) == false) { continue }
    if @tickets.any(ticket => numbers.count(it => it == numbers[ticket]) > 1) { continue }
    rows.push(@tickets.filter_map(ticket => numbers[ticket]))
  }

  rows.sorted()
}

// Two to four tickets in any order, which begin as those of one clue. Digits are written, a few of
// them wrong, until the model has no more than five squares to try.
pub fn random_question(edit rng: Rng, puzzle: Puzzle) -> Question {
  crossword = puzzle.crossword
  size = rng.between(2, 4)
  var tickets = crossword.tickets_in(rng.below(crossword.clues.size))
  while tickets.size < size { tickets.push_unique(rng.below(crossword.clues.size)) }
  rng.shuffle(edit tickets)

  var question = Question { crossword, grid: crossword.blank(), tickets }
  squares = crossword.layout.squares()
  while question.empty_squares().size > 5 or rng.below(3) == 0 {
    square = squares[rng.below(squares.size)]
    question.grid[square] = if rng.below(8) == 0 { rng.below(10) } else { puzzle.answer[square] }
  }

  question
}

// Maybes for about half of the squares, which mostly have the true digit among them.
pub fn random_maybes(edit rng: Rng, puzzle: Puzzle) -> List<List<Digit>> {
  puzzle.answer.map(truth => {
    var digits = List<Digit>()
    if truth is some(digit) and rng.below(2) == 0 {
      if rng.below(6) > 0 { digits.push(digit) }
      for _ in 0..rng.below(6) { digits.push_unique(rng.below(10)) }
    }

    digits
  })
}
