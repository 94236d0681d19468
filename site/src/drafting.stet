// Fills a layout with numbers, and gives each a true clue. The draft may well have other answers
// too, or be too hard, which is for the setter to find out.
import random { Rng }
import ./arithmetic { Property }
import ./clue { Clue, Link, Operation, Ticket }
import ./crossword { Crossword }
import ./fitting { Sheet }
import ./layout { Layout }
import ./puzzle

pub data Draft { crossword: Crossword, opening: Ticket }

// A kind with more weight is tried sooner, and no draft has more of a kind than its quota.
table Kind   | weight: F64 | quota: Int {
  reversal   | 500.0       | 1
  sum        | 30.0        | 2
  difference | 4.0         | 1
  product    | 30.0        | 1
  times      | 6.0         | 3
  squaring   | 10.0        | 1
  digits     | 4.0         | 2
  shuffle    | 2.0         | 1
  multiple   | 3.0         | 2
  own        | 2.0         | 2
  gap        | 0.2         | 1
}

const common_properties: List<Property> = [
  :square, :cube, :prime, :triangular, :fibonacci, :palindrome,
]

// A draft that's under way. A ticket that isn't placed yet has a stand-in for its clue.
type Drafter {
  crossword: Crossword,
  sheet: Sheet,
  placed: List<Ticket> = [],
  kinds: List<Kind> = [],
}

// The opening ticket has the given property. This returns none if that leaves more than a handful
// of numbers, or if it comes to a ticket that no clue will fit.
pub fn draft(edit rng: Rng, layout: Layout, property: Property) -> Draft? {
  crossword = Crossword { layout, clues: layout.entries.map(_ => Clue.own(:prime)) }
  empty = Sheet.of(crossword, crossword.blank())
  var drafter = Drafter { crossword, sheet: empty }

  opening = rng.below(layout.entries.size)
  if not drafter.place(edit rng, opening, :own(property), :own) { return none }
  if fitting.fitting(drafter.crossword, empty, opening, limit: puzzle.handful) is none {
    return none
  }

  while drafter.next_ticket(edit rng) is some(ticket) {
    if not drafter.place_somehow(edit rng, ticket) { return none }
  }

  Draft { crossword: drafter.crossword, opening }
}

// The ticket with the fewest empty squares goes next, before its crossings leave it no choice.
fn Drafter.next_ticket(self, edit rng: Rng) -> Ticket? {
  var waiting = @crossword.layout.tickets().filter(ticket => not @placed.has(ticket))
  rng.shuffle(edit waiting)
  waiting.min_by(
    ticket => @crossword.layout.entries[ticket].squares.count(square => @sheet.grid[square] is none)
  )
}

fn Drafter.place_somehow(edit self, edit rng: Rng, ticket: Ticket) -> Bool {
  var weights = Kind.all.map(kind => @weight_of(kind))
  while rng.weighted(weights) is some(at) {
    weights[at] = 0.0
    var clues = @clues_of(Kind.all[at])
    rng.shuffle(edit clues)
    for clue in clues {
      if @place(edit rng, ticket, clue, Kind.all[at]) { return true }
    }
  }

  false
}

// A kind that has been used is less likely to come again.
fn Drafter.weight_of(self, kind: Kind) -> F64 {
  uses = @kinds.count(it => it == kind)
  if uses >= kind.quota { 0.0 } else { kind.weight / F64(1 + 4 * uses) }
}

// Gives the ticket this clue and a number that makes it true, if there is one.
fn Drafter.place(edit self, edit rng: Rng, ticket: Ticket, clue: Clue, kind: Kind) -> Bool {
  @crossword.clues[ticket] = clue
  numbers = fitting.fitting(@crossword, @sheet, ticket) else []
  number = rng.choice(numbers) else return false
  @sheet = @sheet.supposing(@crossword, ticket, number)
  @placed.push(ticket)
  @kinds.push(kind)
  true
}

// Every clue of a kind that names only tickets that are placed.
fn Drafter.clues_of(self, kind: Kind) -> List<Clue> {
  match kind {
    :reversal => linked([:reversal], @could_be_twins())
    :sum => made(:sum, @placed)
    :difference => made(:difference, @placed)
    :product => made(:product, @placed)
    :times =>
      linked([2, 3, 4, 5, 6, 7, 8, 9].flat_map(by => [:times(by), :divided_by(by)]), @placed)
    :squaring => linked([:square, :root], @placed)
    :digits => linked([:digit_sum, :digit_product], @placed)
    :shuffle => linked([:shuffle], @placed)
    :multiple => linked([:multiple, :divisor], @placed)
    :own => common_properties.map(property => Clue.own(property))
    :gap => linked(
      [1, 2, 3, 4, 5, 6, 7, 8, 9, 10, 11, 12, 20, 50, 100].flat_map(by => [
        :more_by(by),
        :less_by(by),
      ]),
      @placed,
    )
  }
}

// The opening will be Grandma's, and a sum may be Uncle's, so neither can be a twin's.
fn Drafter.could_be_twins(self) -> List<Ticket> {
  @placed[1..].filter(ticket => @crossword.clues[ticket] is not :made(:sum, _, _))
}

fn linked(links: [Link], others: [Ticket]) -> List<Clue> {
  links.flat_map(link => others.map(other => Clue.linked(link, other)))
}

fn made(operation: Operation, others: [Ticket]) -> List<Clue> {
  others.flat_map(
    first => others
      .filter(second => first < second or (first > second and operation == :difference))
      .map(second => Clue.made(operation, first, second))
  )
}
