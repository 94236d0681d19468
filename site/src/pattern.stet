// Which digits each square of an entry can take, and a quick way past the numbers that don't match.
import ./arithmetic { Digit, Length, Number, digit }
import ./crossword { digit_at, digit_in }
import ./layout { Entry, Layout }

// A number matches if it has the digits that are written, and puts no zero at the start of a
// ticket.
pub spec fn matches(layout: Layout, grid: [Digit?], entry: Entry, number: Number) -> Bool {
  every at, square in entry.squares {
    wanted = digit_at(entry, at, number)
    (digit_in(grid, square) else wanted) == wanted
      and (wanted > 0 or not layout.starts_a_ticket(square))
  }
}

data Choices { lowest: Digit = 0, highest: Digit = 9 }

fn Choices.allows(self, wanted: Digit) -> Bool { @lowest <= wanted <= @highest }

fn Choices.count(self) -> Int { @highest + 1 - @lowest }

pub type Pattern { units: Choices, tens: Choices, hundreds: Choices, thousands: Choices }

pub fn Pattern.of(layout: Layout, grid: [Digit?], entry: Entry) -> Pattern {
  claim every number: Number {
    result.allows(number) == matches(layout, grid, entry, number)
  }

  Pattern {
    units: choices_at(layout, grid, entry, 0),
    tens: choices_at(layout, grid, entry, 1),
    hundreds: choices_at(layout, grid, entry, 2),
    thousands: choices_at(layout, grid, entry, 3),
  }
}

fn choices_at(layout: Layout, grid: [Digit?], entry: Entry, place: Size) -> Choices {
  square = entry.squares.get(entry.length() - 1 - place) else return Choices {}
  floor = if layout.starts_a_ticket(square) { 1 } else { 0 }
  written = digit_in(grid, square)
  Choices { lowest: max(floor, written else 0), highest: written else 9 }
}

pub fn Pattern.allows(self, number: Number) -> Bool {
  @units.allows(digit(number, 0))
    and @tens.allows(digit(number, 1))
    and @hundreds.allows(digit(number, 2))
    and @thousands.allows(digit(number, 3))
}

// How many numbers it allows, for an entry of this length.
pub fn Pattern.count(self, length: Length) -> Int {
  hundreds = if length >= 3 { @hundreds.count() } else { 1 }
  thousands = if length == 4 { @thousands.count() } else { 1 }
  @units.count() * @tens.count() * hundreds * thousands
}

// The number itself if it matches, or else the next one that might.
pub fn Pattern.skip_from(self, number: Number) -> Int {
  claim result >= number and (result == number) == @allows(number)
  claim every passed: Number {
    if number <= passed < result { not @allows(passed) }
  }

  if not @thousands.allows(digit(number, 3)) {
    return @thousands.skip(number, 1000, digit(number, 3))
  }

  if not @hundreds.allows(digit(number, 2)) { return @hundreds.skip(number, 100, digit(number, 2)) }
  if not @tens.allows(digit(number, 1)) { return @tens.skip(number, 10, digit(number, 1)) }
  if not @units.allows(digit(number, 0)) { return @units.skip(number, 1, digit(number, 0)) }
  number
}

// Winds one digit on, as on a milometer, to the lowest choice or else round to zero.
fn Choices.skip(self, number: Number, unit: u16, found: Digit) -> Int {
  wanted = if found < @lowest { @lowest } else { 10 }
  number - number % unit + (wanted - found) * unit
}
