import ./arithmetic { Number }
import ./clue { Operation }
import ./reader

fn said(clue: Clue) -> Text {
  phrase(clue)
    .map(piece => match piece {
      :words(text) => text
      :ticket(ticket) => "#{ticket}"
    })
    .join("")
}

test "each clue says what it means" {
  expect said(:own(:power_of(3))) == "a power of 3"
  expect said(:linked(:reversal, 1)) == "the reverse of her twin #1"
  expect said(:linked(:times(2), 1)) == "twice #1"
  expect said(:linked(:times(9), 1)) == "nine times #1"
  expect said(:linked(:divided_by(2), 1)) == "half of #1"
  expect said(:linked(:divided_by(9), 1)) == "a ninth of #1"
  expect said(:linked(:more_by(7), 1)) == "7 more than #1"
  expect said(:linked(:less_by(7), 1)) == "7 less than #1"
  expect said(:made(:sum, 1, 2)) == "the sum of #1 and #2"
  expect said(:made(:difference, 2, 1)) == "#2 minus #1"
  expect said(:made(:product, 1, 2)) == "#1 times #2"
}

test "no two clues have the same words" (a: Clue, b: Clue) {
  expect (said(a) == said(b)) == (a == b)
}

fn every_property() -> List<Property> {
  [Property.square, :cube, :prime, :triangular, :fibonacci, :palindrome]
    + List.filled_by(8, at => Property.power_of(at + 2))
}

// The gaps are the least, the greatest and one between.
fn every_link() -> List<Link> {
  [Link.reversal, :square, :root, :digit_sum, :digit_product, :multiple, :divisor, :shuffle]
    + List.filled_by(8, at => Link.times(at + 2))
    + List.filled_by(8, at => Link.divided_by(at + 2))
    + [1, 12, 100].flat_map(gap => [Link.more_by(gap), Link.less_by(gap)])
}

test "a clue about one ticket is true of just the numbers that its words describe" {
  for property in every_property() {
    clue = Clue.own(property)
    words = said(clue)
    for number in 10..=9999 {
      expect clue.verdict(0, [number]) == reader.is_described(words, number)
    }
  }
}

test "so is one that names a relative, whichever ticket is the longer" {
  set_time_limit(120s)
  links = every_link()
  clue = Clue.linked(links[each(0..links.size)], 1)
  words = said(clue).replace(" #1", "")

  // 2520 has every factor up to nine.
  var times_true = 0
  for other in [12, 98, 120, 144, 707, 2520, 3179] {
    for number in 10..=9999 {
      is_true = reader.is_related(words, number, other)
      expect clue.verdict(0, [number, other]) == is_true
      if is_true { times_true += 1 }
    }
  }

  expect times_true > 0
}

test "and so is one that names two" {
  (first, second) = each((83, 47), (47, 83), (1200, 815))
  clue = Clue.made(Operation.all[each(0..3)], 1, 2)
  value = reader.worked_out(said(clue).replace("#1", "{first}").replace("#2", "{second}"))
  for number in 10..=9999 {
    expect clue.verdict(0, [number, first, second]) == (number == value)
  }
}

test reminder {
  :own(:square)        => "A square is like 100, which is 10 × 10."
  :own(:cube)          => "A cube is like 1000, which is 10 × 10 × 10."
  :own(:prime)         => "A prime has no factors but 1 and itself."
  :own(:triangular)    => "The triangular numbers are 1, 1 + 2, 1 + 2 + 3, and so on."
  :own(:fibonacci)     => "Each Fibonacci number is the sum of the last two: 1, 1, 2, 3, 5, 8…"
  :own(:palindrome)    => "A palindrome reads the same backwards."
  :own(:power_of(7))   => "The powers of 7 are 7, 7 × 7, 7 × 7 × 7, and so on."
  :linked(:shuffle, 1) => "An anagram has the same digits in another order."
  :linked(:divisor, 1) => "A factor divides a number exactly."
}

test "a reminder's example is worked out rightly, and is one that the clue is true of" {
  clue = Clue.own(each(Property.square, Property.cube))
  (_, some(example)) = (reminder(clue) else "").cut_text(" is like ") else panic("no example")
  (number, some(working)) = example.cut_text(", which is ") else panic("no working")
  factors = working.replace(".", "").split_text(" × ").list().map(reader.figure)
  expect reader.product(factors) == reader.figure(number)
  expect clue.verdict(0, [Number.of(reader.figure(number))]) == true
}

test "no other clue borrows a reminder" {
  for link in every_link() {
    expect (reminder(:linked(link, 1)) is none) == (link is not :shuffle | :divisor)
  }

  for operation in Operation.all { expect reminder(:made(operation, 1, 2)) is none }
}

expect listed(["a"]) == "a" and listed(["a", "b", "c"]) == "a, b and c"
