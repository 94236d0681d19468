// The maybes that the lists go by.
import ./arithmetic { Digit, Number }
import ./crossword { digit_at }
import ./layout { Entry, Square }

// The digits that each square is held to. A square that has none, or is past the end, can take any.
pub data Maybes { by_square: List<List<Digit>> = [] }

pub fn Maybes.limit(self, square: Square) -> Bool {
  @by_square.get(square) is some(digits) and not digits.is_empty()
}

pub fn Maybes.allow(self, square: Square, digit: Digit) -> Bool {
  not @limit(square) or @by_square[square].has(digit)
}

pub fn Maybes.bear_on(self, entry: Entry) -> Bool {
  claim result == any square in entry.squares { @limit(square) }

  entry.squares.any(square => @limit(square))
}

// Only the entry's own squares count.
pub fn Maybes.agree_with(self, entry: Entry, number: Number) -> Bool {
  claim result == every at, square in entry.squares { @allow(square, digit_at(entry, at, number)) }
  claim result or @bear_on(entry)

  for at, square in entry.squares {
    if @limit(square) and not @allow(square, digit_at(entry, at, number)) { return false }
  }

  true
}
