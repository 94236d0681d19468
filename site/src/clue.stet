// What a clue can say about a ticket, and whether that's true.
import ./arithmetic { Number, Property }

// A ticket is known by its position in the list of clues.
pub type Ticket = Size

pub type Factor = Int where 2 <= it <= 9
pub type Gap = Int where 1 <= it <= 100

// How a ticket's number can stand to one relative's.
pub type Link =
  | reversal
  | times(Factor)
  | divided_by(Factor)
  | more_by(Gap)
  | less_by(Gap)
  | square
  | root
  | digit_sum
  | digit_product
  | multiple
  | divisor
  | shuffle

// How a ticket's number can be made from two relatives'.
pub type Operation = sum | difference | product

pub type Clue = own(Property) | linked(Link, Ticket) | made(Operation, Ticket, Ticket)

pub fn Link.holds(self, number: Number, other: Number) -> Bool {
  match self {
    :reversal => number == arithmetic.reversed(other) and other == arithmetic.reversed(number)
    :times(factor) => number == other * factor
    :divided_by(factor) => number * factor == other
    :more_by(gap) => number == other + gap
    :less_by(gap) => number == other - gap
    :square => number == other * other
    :root => number * number == other
    :digit_sum => number == arithmetic.digit_sum(other)
    :digit_product => number == arithmetic.digit_product(other)
    :multiple => number % other == 0
    :divisor => other % number == 0
    :shuffle => arithmetic.have_same_digits(number, other)
  }
}

pub fn Operation.apply(self, first: Number, second: Number) -> Int {
  match self {
    :sum => first + second
    :difference => first - second
    :product => first * second
  }
}

// The other tickets that the clue names.
pub fn Clue.relatives(self) -> List<Ticket> {
  match self {
    :own(_) => []
    :linked(_, other) => [other]
    :made(_, first, second) => [first, second]
  }
}

pub fn Clue.names(self, ticket: Ticket) -> Bool {
  match self {
    :own(_) => false
    :linked(_, other) => other == ticket
    :made(_, first, second) => first == ticket or second == ticket
  }
}

// Whether the clue is true of its owner's ticket, or none until all its numbers are known.
pub fn Clue.verdict(self, owner: Ticket, numbers: [Number?]) -> Bool? {
  number = try known(numbers, owner)
  match self {
    :own(property) => property.holds(number)
    :linked(link, other) => link.holds(number, try known(numbers, other))
    :made(operation, first, second) =>
      number == operation.apply(try known(numbers, first), try known(numbers, second))
  }
}

// The only number that `ticket` could have, if this clue and the other numbers leave no choice.
pub fn Clue.dictates(self, owner: Ticket, ticket: Ticket, numbers: [Number?]) -> Int? {
  require ticket < numbers.size and numbers[ticket] is none
  claim every number: Number {
    if result is some(only) and number != only {
      @verdict(owner, with_number(numbers, ticket, number)) == false
    }
  }

  match self {
    :own(_) => none
    :linked(link, other) if ticket == owner => link.forward(try known(numbers, other))
    :linked(link, other) if ticket == other => link.backward(try known(numbers, owner))
    :made(operation, first, second) if ticket == owner =>
      operation.apply(try known(numbers, first), try known(numbers, second))
    :made(operation, first, second) if ticket == first =>
      operation.first_from(try known(numbers, owner), try known(numbers, second))
    :made(operation, first, second) if ticket == second =>
      operation.second_from(try known(numbers, owner), try known(numbers, first))
    else => none
  }
}

// The owner's number, from the relative's.
fn Link.forward(self, other: Number) -> Int? {
  match self {
    :reversal => arithmetic.reversed(other)
    :times(factor) => other * factor
    :divided_by(factor) => other / factor
    :more_by(gap) => other + gap
    :less_by(gap) => other - gap
    :square => other * other
    :digit_sum => arithmetic.digit_sum(other)
    :digit_product => arithmetic.digit_product(other)
    :root | :multiple | :divisor | :shuffle => none
  }
}

// The relative's number, from the owner's.
fn Link.backward(self, number: Number) -> Int? {
  match self {
    :reversal => arithmetic.reversed(number)
    :times(factor) => number / factor
    :divided_by(factor) => number * factor
    :more_by(gap) => number - gap
    :less_by(gap) => number + gap
    :root => number * number
    :square | :digit_sum | :digit_product | :multiple | :divisor | :shuffle => none
  }
}

fn Operation.first_from(self, total: Number, second: Number) -> Int {
  if self == :difference { total + second } else { @second_from(total, second) }
}

fn Operation.second_from(self, total: Number, first: Number) -> Int {
  match self {
    :sum => total - first
    :difference => first - total
    :product => total / first
  }
}

pub fn known(numbers: [Number?], ticket: Ticket) -> Number? { try numbers.get(ticket) }

pub spec fn with_number(numbers: [Number?], ticket: Ticket, number: Number) -> [Number?] {
  require ticket < numbers.size

  numbers[..ticket] + [some(number)] + numbers[ticket + 1..]
}
