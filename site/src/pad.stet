// What the player has pencilled in, and struck out.
import format { Flat }
import ./arithmetic { Digit, Number }
import ./crossword { Grid, digit_at }
import ./layout { Entry, Square }
import ./maybes { Maybes }
import ./strikes { Strikes }

// The maybes are small reminders. They're hidden while the square has a digit.
pub data Mark { digit: Digit? = none, maybes: List<Digit> = [] }

// The strikes are flat, so that a grid which has none is saved as it always was.
pub data Pad { marks: List<Mark> = [], strikes: Flat<Strikes> = Flat(Strikes()) }

pub fn Pad.blank(size: Size) -> Pad { Pad { marks: List.filled(size, Mark {}) } }

pub fn Pad.grid(self) -> Grid { @marks.map(mark => mark.digit) }

// The maybes of the empty squares, or none at all while "Use my maybes" is off.
pub fn Pad.maybes_in_use(self, is_on: Bool) -> Maybes {
  claim every square: Square {
    result.limit(square)
      == (is_on
        and @marks.get(square) is some(mark)
        and mark.digit is none
        and mark.maybes.size > 0)
  }

  claim every square, mark in @marks {
    every digit: Digit {
      result.allow(square, digit) == (not result.limit(square) or mark.maybes.has(digit))
    }
  }

  // With the switch off, or no maybes in the grid, they rule nothing out.
  claim if not is_on or every mark in @marks { mark.maybes.is_empty() } {
    every square: Square {
      every digit: Digit { result.allow(square, digit) }
    }
  }

  if not is_on { return Maybes {} }
  Maybes { by_square: @marks.map(mark => if mark.digit is none { copy mark.maybes } else { [] }) }
}

pub fn Pad.is_blank(self) -> Bool {
  @marks.all(mark => mark == Mark {}) and @strikes.value.is_empty()
}

pub fn Pad.write(edit self, square: Square, digit: Digit) { @marks[square].digit = digit }

pub fn Pad.write_number(edit self, entry: Entry, number: Number) {
  for at, square in entry.squares { @write(square, digit_at(entry, at, number)) }
}

// On a square that has a digit, this always shows the maybe, since it couldn't be seen before.
pub fn Pad.toggle_maybe(edit self, square: Square, digit: Digit) {
  edit mark = @marks[square]
  if mark.digit.take() is none and mark.maybes.has(digit) {
    mark.maybes.retain(other => other != digit)
  } else {
    mark.maybes.push_unique(digit)
    mark.maybes.sort()
  }
}

// The digit goes first, and then the maybes that were under it.
pub fn Pad.rub_out(edit self, square: Square) {
  edit mark = @marks[square]
  if mark.digit.take() is none { mark.maybes.clear() }
}
