// Facts about a single number, of the kind that a clue can state.

// A ticket has two, three or four digits.
pub type Number = Int where 10 <= it <= 9999
pub type Length = Int where 2 <= it <= 4
pub type Digit = Int where 0 <= it <= 9

pub fn length_of(number: Number) -> Length {
  if number < 100 { 2 } else if number < 1000 { 3 } else { 4 }
}

pub table lowest(length: Length) -> Number {
  2    => 10
  3    => 100
  else => 1000
}

pub table highest(length: Length) -> Number {
  2    => 99
  3    => 999
  else => 9999
}

// Places count from the right, so place 0 has the units. A place beyond the first digit has 0.
pub fn digit(number: Number, place: Int) -> Digit {
  match place {
    0 => number % 10
    1 => number / 10 % 10
    2 => number / 100 % 10
    3 => number / 1000
    else => 0
  }
}

// The digits as they're written, from left to right.
pub fn digits(number: Number) -> List<Digit> {
  length = length_of(number)
  List.filled_by(length, at => digit(number, length - 1 - at))
}

pub fn digit_sum(number: Number) -> Int {
  digit(number, 0) + digit(number, 1) + digit(number, 2) + digit(number, 3)
}

pub fn digit_product(number: Number) -> Int {
  hundreds = if number < 100 { 1 } else { digit(number, 2) }
  thousands = if number < 1000 { 1 } else { digit(number, 3) }
  digit(number, 0) * digit(number, 1) * hundreds * thousands
}

// The result is shorter than the number if that ends in 0.
pub fn reversed(number: Number) -> Int {
  padded =
    digit(number, 0) * 1000 + digit(number, 1) * 100 + digit(number, 2) * 10 + digit(number, 3)
  match length_of(number) {
    2 => padded / 100
    3 => padded / 10
    else => padded
  }
}

// Whether two numbers have the same digits, each as many times.
pub fn have_same_digits(a: Number, b: Number) -> Bool {
  length_of(a) == length_of(b) and tally(a) == tally(b)
}

// No digit comes five times, so a number in base 5 can count all ten of them.
fn tally(number: Number) -> Int {
  weights[digit(number, 0)]
    + weights[digit(number, 1)]
    + weights[digit(number, 2)]
    + weights[digit(number, 3)]
}

const weights = [1, 5, 25, 125, 625, 3125, 15_625, 78_125, 390_625, 1_953_125]

pub type Base = Int where 2 <= it <= 9
pub type Property = square | cube | prime | triangular | fibonacci | palindrome | power_of(Base)

pub fn Property.holds(self, number: Number) -> Bool {
  match self {
    :square => is_square(u32(number))
    :cube => cubes.has(number)
    :prime => small_primes.all(prime => number == prime or number % prime != 0)
    :triangular => is_square(u32(8 * number + 1))
    :fibonacci => fibonacci_numbers.has(number)
    :palindrome => reversed(number) == number
    :power_of(base) => powers[base].has(number)
  }
}

fn is_square(number: u32) -> Bool {
  root = Int(number).isqrt()
  root * root == number
}

const cubes = List.filled_by(22, root => root * root * root)
const powers = List.filled_by(10, base => powers_of(base))
const fibonacci_numbers = [13, 21, 34, 55, 89, 144, 233, 377, 610, 987, 1597, 2584, 4181, 6765]

type SmallPrime = Int where 2 <= it < 100

// A number below 10,000 that isn't prime has one of these as a factor.
const small_primes: List<SmallPrime> = [
  2, 3, 5, 7, 11, 13, 17, 19, 23, 29, 31, 37, 41, 43, 47, 53, 59, 61, 67, 71, 73, 79, 83, 89, 97,
]

fn powers_of(base: Int) -> List<Int> {
  List.filled_by(14, exponent => base.pow(exponent)).filter(power => power < 10_000)
}
