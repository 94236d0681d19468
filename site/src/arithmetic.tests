fn numbers_with(property: Property, length: Length) -> List<Int> {
  var found = List<Int>()
  for number in lowest(length)..=highest(length) {
    if property.holds(number) { found.push(number) }
  }

  found
}

test "the short lists are the ones in the books" {
  expect numbers_with(:square, 2) == [16, 25, 36, 49, 64, 81]
  expect numbers_with(:cube, 3) == [125, 216, 343, 512, 729]
  expect numbers_with(:triangular, 2) == [10, 15, 21, 28, 36, 45, 55, 66, 78, 91]
  expect numbers_with(:fibonacci, 2) == [13, 21, 34, 55, 89]
  expect numbers_with(:fibonacci, 3) == [144, 233, 377, 610, 987]
  expect numbers_with(:fibonacci, 4) == [1597, 2584, 4181, 6765]
  expect numbers_with(:power_of(2), 4) == [1024, 2048, 4096, 8192]
  expect numbers_with(:power_of(5), 3) == [125, 625]
  expect numbers_with(:power_of(9), 4) == [6561]
}

test "the long lists are as long as they should be" {
  expect [2, 3, 4].map(length => numbers_with(:prime, length).size) == [21, 143, 1061]
  expect [2, 3, 4].map(length => numbers_with(:square, length).size) == [6, 22, 68]
  expect [2, 3, 4].map(length => numbers_with(:cube, length).size) == [2, 5, 12]
  expect [2, 3, 4].map(length => numbers_with(:triangular, length).size) == [10, 31, 96]
  expect [2, 3, 4].map(length => numbers_with(:palindrome, length).size) == [9, 90, 90]
}

test "the digits of every number are those that it's printed with" {
  for number in 10..=9999 {
    printed = "{number}".bytes.map(byte => Int(byte - '0'))
    expect digits(number).map(it => Int(it)) == printed
    expect digit_sum(number) == printed.sum()
    expect "{reversed(number).zero_pad(printed.size)}".bytes == "{number}".bytes.reversed()

    var product = 1
    for it in printed { product *= it }
    expect digit_product(number) == product
  }
}

test "two numbers have the same digits if those sort the same" (a: Number) {
  for b in 10..=9999 {
    expect have_same_digits(a, b) == (digits(a).sorted() == digits(b).sorted())
  }
}
