// Puts clues into words.
import ./arithmetic { Digit, Property }
import ./clue { Clue, Link, Ticket }
import ./crossword { Standing }
import ./layout { Entry }
import ./raffle { Raffle }

// A relative's ticket is kept apart from the words round it, so that the page can say where it is.
pub type Piece = words(Text) | ticket(Ticket)

// What follows "Dad's ticket is".
pub fn phrase(clue: Clue) -> List<Piece> {
  match clue {
    :own(property) => [:words(property_words(property))]
    :linked(link, other) => [:words("{link_words(link)} "), :ticket(other)]
    :made(:sum, a, b) => [:words("the sum of "), :ticket(a), :words(" and "), :ticket(b)]
    :made(:difference, a, b) => [:ticket(a), :words(" minus "), :ticket(b)]
    :made(:product, a, b) => [:ticket(a), :words(" times "), :ticket(b)]
  }
}

table property_words(property: Property) -> Text {
  :square         => "a square"
  :cube           => "a cube"
  :prime          => "a prime"
  :triangular     => "a triangular number"
  :fibonacci      => "a Fibonacci number"
  :palindrome     => "a palindrome"
  :power_of(base) => "a power of {base}"
}

table link_words(link: Link) -> Text {
  :reversal           => "the reverse of her twin"
  :times(2)           => "twice"
  :times(factor)      => "{counts[factor]} times"
  :divided_by(factor) => "{fractions[factor - 2]} of"
  :more_by(gap)       => "{gap} more than"
  :less_by(gap)       => "{gap} less than"
  :square             => "the square of"
  :root               => "the square root of"
  :digit_sum          => "the sum of the digits of"
  :digit_product      => "the product of the digits of"
  :multiple           => "a multiple of"
  :divisor            => "a factor of"
  :shuffle            => "an anagram of"
}

pub const counts: List<Text> = [
  "no", "one", "two", "three", "four", "five", "six", "seven", "eight", "nine",
]

const fractions: List<Text> = [
  "half", "a third", "a quarter", "a fifth", "a sixth", "a seventh", "an eighth", "a ninth",
]

// A reminder, for a clue whose words not everyone knows.
pub table reminder(clue: Clue) -> Text? {
  :own(:square)         => "A square is like 100, which is 10 × 10."
  :own(:cube)           => "A cube is like 1000, which is 10 × 10 × 10."
  :own(:prime)          => "A prime has no factors but 1 and itself."
  :own(:triangular)     => "The triangular numbers are 1, 1 + 2, 1 + 2 + 3, and so on."
  :own(:fibonacci)      => "Each Fibonacci number is the sum of the last two: 1, 1, 2, 3, 5, 8…"
  :own(:palindrome)     => "A palindrome reads the same backwards."
  :own(:power_of(base)) => "The powers of {base} are {base}, {base} × {base}, {base} × {base} × {base}, and so on."
  :linked(:shuffle, _)  => "An anagram has the same digits in another order."
  :linked(:divisor, _)  => "A factor divides a number exactly."
  else                  => none
}

// What's wrong with a ticket, if anything is.
pub fn complaint(raffle: Raffle, standing: Standing) -> Text? {
  match standing {
    :starts_with_zero => "No ticket starts with zero."
    :same_as(other) => "That’s the same as {raffle.whose(other)} ticket."
    :false_clue => "These digits make the clue false."
    :unfinished | :waiting | :sound => none
  }
}

// An entry as it stands, such as "2·7".
pub fn so_far(grid: [Digit?], entry: Entry, gap: Str = "·") -> Text {
  entry.squares.map(square => if grid[square] is some(digit) { "{digit}" } else { gap }).join("")
}

// As in "3A" or "2D".
pub fn short_title(entry: Entry) -> Text { "{entry.label}{entry.direction.title.first_bytes(1)}" }

// As in "Mum’s, Dad’s and Ivy’s".
pub fn listed(items: [Text]) -> Text {
  last = items.last() else return ""
  if items.size == 1 { last } else { "{items[..items.size - 1].join(", ")} and {last}" }
}
