// The rules of the game: what it is for a grid of digits to be a solution.
import ./arithmetic { Digit, Number }
import ./clue { Clue, Ticket }
import ./layout { Entry, Layout, Square }

// What's written in each square. A blocked square is always empty.
pub type Grid = List<Digit?>

// Each ticket has an entry and a clue.
pub data Crossword { layout: Layout, clues: List<Clue> } where clues.size == layout.entries.size

pub fn Crossword.blank(self) -> Grid { List<Digit?>.filled(@layout.size(), none) }

// Whether two tickets cross, or come into the same clue.
pub fn Crossword.are_linked(self, a: Ticket, b: Ticket) -> Bool {
  @layout.entries[a].crosses(@layout.entries[b])
    or @layout.tickets().any(owner => @tickets_in(owner).has(a) and @tickets_in(owner).has(b))
}

// The tickets that a clue is about, starting with its owner's.
pub fn Crossword.tickets_in(self, owner: Ticket) -> List<Ticket> {
  [owner] + @clues[owner].relatives()
}

pub fn digit_in(grid: [Digit?], square: Square) -> Digit? { try grid.get(square) }

// The number that's written in an entry. It's none if a square is empty or the first has a zero.
pub fn number_in(grid: [Digit?], entry: Entry) -> Number? {
  claim (result is not none) == is_written(grid, entry)
  claim if result is some(number) { spells(grid, entry, number) }

  first = try digit_in(grid, entry.squares[0])
  if first == 0 { return none }
  two = first * 10 + (try digit_in(grid, entry.squares[1]))
  if entry.length() == 2 { return two }
  three = two * 10 + (try digit_in(grid, entry.squares[2]))
  if entry.length() == 3 { return three }
  three * 10 + (try digit_in(grid, entry.squares[3]))
}

pub spec fn is_written(grid: [Digit?], entry: Entry) -> Bool {
  digit_in(grid, entry.squares[0]) != 0
    and every square in entry.squares { digit_in(grid, square) is not none }
}

pub spec fn spells(grid: [Digit?], entry: Entry, number: Number) -> Bool {
  arithmetic.length_of(number) == entry.length()
    and every at, square in entry.squares { digit_in(grid, square) == digit_at(entry, at, number) }
}

// The digit that a number would put in one of an entry's squares, counted from its first.
pub fn digit_at(entry: Entry, at: Size, number: Number) -> Digit {
  arithmetic.digit(number, entry.length() - 1 - at)
}

pub fn Crossword.numbers_in(self, grid: [Digit?]) -> List<Number?> {
  @layout.entries.map(entry => number_in(grid, entry))
}

pub spec fn solves(grid: [Digit?], crossword: Crossword) -> Bool {
  entries = crossword.layout.entries

  // Every ticket is written in full, and none starts with zero.
  (every entry in entries { is_written(grid, entry) })
    // No two tickets are equal.
    and (every a in 0..entries.size {
      every b in 0..entries.size {
        a == b or number_in(grid, entries[a]) != number_in(grid, entries[b])
      }
    })
    // Every clue is true.
    and (every owner, clue in crossword.clues {
      clue.verdict(owner, crossword.numbers_in(grid)) == true
    })
}

// How one ticket stands, to someone who sees the grid and the clues but not the answer.
pub type Standing = unfinished | starts_with_zero | same_as(Ticket) | false_clue | waiting | sound

pub fn Crossword.standing(self, grid: [Digit?], ticket: Ticket) -> Standing {
  require ticket < @clues.size

  if digit_in(grid, @layout.entries[ticket].squares[0]) == 0 { return :starts_with_zero }
  numbers = @numbers_in(grid)
  if numbers[ticket] is none { return :unfinished }
  if holder_of(numbers, numbers[ticket], besides: ticket) is some(other) { return :same_as(other) }
  match @clues[ticket].verdict(ticket, numbers) {
    none => :waiting
    some(true) => :sound
    some(false) => :false_clue
  }
}

pub fn Standing.is_fault(self) -> Bool { self is :starts_with_zero | :same_as(_) | :false_clue }

// Another ticket that has this number.
pub fn holder_of(numbers: [Number?], number: Number?, besides: Ticket) -> Ticket? {
  claim (result is none) == every other, it in numbers { other == besides or it != number }

  for other, it in numbers {
    if other != besides and it == number { return other }
  }

  none
}

pub fn Crossword.is_solved_by(self, grid: [Digit?]) -> Bool {
  claim result == solves(grid, self)

  for ticket in 0..@clues.size {
    if @standing(grid, ticket) != :sound { return false }
  }

  true
}
