// A plain model of what a player takes a clue's words to mean. It shares no arithmetic with the
// page, and never sees the clue itself.

// Whether a number is what these words say, such as "a cube".
pub fn is_described(words: Str, number: Int) -> Bool {
  if words.strip_prefix("a power of ") is some(base) {
    return 14.any_below(exponent => figure(base).pow(exponent) == number)
  }

  match words {
    "a square" => 100.any_below(root => root * root == number)
    "a cube" => 100.any_below(root => root * root * root == number)
    "a prime" => not min(number, 101).any_below(factor => factor > 1 and number % factor == 0)
    "a triangular number" => 150.any_below(rows => rows * (rows + 1) / 2 == number)
    "a Fibonacci number" => is_fibonacci(number)
    "a palindrome" => figures(number) == figures(number).reversed()
    else => panic("a player wouldn't know what {words} is")
  }
}

// The same for words such as "half of", which a relative's number follows.
pub fn is_related(words: Str, number: Int, other: Int) -> Bool {
  if words.strip_suffix(" more than") is some(gap) { return number - other == figure(gap) }
  if words.strip_suffix(" less than") is some(gap) { return other - number == figure(gap) }
  if multiplier(words) is some(factor) { return number == factor * other }
  if denominator(words) is some(parts) { return parts * number == other }
  match words {
    "the reverse of her twin" => figures(number) == figures(other).reversed()
    "the square of" => number == other.pow(2)
    "the square root of" => other == number.pow(2)
    "the sum of the digits of" => number == figures(other).sum()
    "the product of the digits of" => number == product(figures(other))
    "a multiple of" => number / other * other == number
    "a factor of" => other / number * number == other
    "an anagram of" => figures(number).sorted() == figures(other).sorted()
    else => panic("a player wouldn't know what {words} is")
  }
}

// The value of words such as "50 minus 20".
pub fn worked_out(words: Str) -> Int {
  match words.words().list() {
    ["the", "sum", "of", a, "and", b] => figure(a) + figure(b)
    [a, "minus", b] => figure(a) - figure(b)
    [a, "times", b] => figure(a) * figure(b)
    else => panic("a player wouldn't know what {words} is")
  }
}

table multiplier(words: Str) -> Int? {
  "twice"       => 2
  "three times" => 3
  "four times"  => 4
  "five times"  => 5
  "six times"   => 6
  "seven times" => 7
  "eight times" => 8
  "nine times"  => 9
  else          => none
}

table denominator(words: Str) -> Int? {
  "half of"      => 2
  "a third of"   => 3
  "a quarter of" => 4
  "a fifth of"   => 5
  "a sixth of"   => 6
  "a seventh of" => 7
  "an eighth of" => 8
  "a ninth of"   => 9
  else           => none
}

fn is_fibonacci(number: Int) -> Bool {
  var last = 1, next = 1
  while next < number { (last, next) = (next, last + next) }
  next == number
}

pub fn figure(text: Str) -> Int { text.to_int() else panic("{text} isn't a number") }

fn figures(number: Int) -> List<Int> { "{number}".bytes.map(byte => Int(byte - '0')) }

pub fn product(factors: [Int]) -> Int {
  var total = 1
  for factor in factors { total *= factor }
  total
}
