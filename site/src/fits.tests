import test_tabs { css }
import ./playing {
  choose, consider, drawn_digits, empty, listed, open_list, open_raffle, rows, square, tally, write,
}

with test_tabs

test "the list is closed until it's asked for, and the opening has a handful" {
  tab = open_raffle()
  expect listed(tab) == ""
  tab.click("List the numbers that fit")
  expect listed(tab) == "27 81" and tally(tab) == "2 numbers fit."
  tab.click("Hide the list")
  expect listed(tab) == ""
}

test "a number from the list is pencilled in as one move, and narrows the other lists" {
  tab = open_list()
  tab.click("Pencil in 27")
  choose(tab, "Mum")

  // It's a palindrome that ends in Grandma's 2.
  expect listed(tab) == "202 212 222 232 242 252 262 272 282 292"
  expect tab.texts(css(".numbers mark")).join("") == "2222222222"
  choose(tab, "Baby Bo")
  expect listed(tab) == "54" and tally(tab) == "1 number fits."
  tab.click("Undo")
  expect drawn_digits(tab) == empty
}

test "the list goes by the player's digits, even wrong ones" {
  tab = open_list()
  write(tab, "Grandma", "81")
  expect listed(tab) == "81"
  choose(tab, "Baby Bo")
  expect tally(tab) == "Nothing fits, so a digit in the grid must be wrong."
}

test "README.md's example works as it's shown" {
  tab = open_list()
  expect listed(tab) == "27 81"
  tab.click("With Baby Bo’s")
  expect rows(tab) == ["27 54"]
  tab.click("Pencil in 27 and 54")
  expect drawn_digits(tab) == "...#. .#... ...#. #..2# 54#7#"
}

test "a long list says what it's waiting on, and shows the rest when asked" {
  tab = open_list()
  choose(tab, "Ivy")

  // Her middle digit starts Biscuit's ticket, so it isn't 0: that's 9 × 9 × 10.
  expect tally(tab)
    == "810 numbers fit. That’s without its clue, which waits on Mum’s and Grandma’s."
  expect tab.count(css(".numbers button")) == 48
  tab.click("Show all 810")
  expect tab.count(css(".numbers button")) == 810 and listed(tab).ends_with("998 999")
}

test "a long list is short again once another ticket has been chosen" {
  tab = open_list(seed: 3, grade: :tricky)
  choose(tab, "Dad")
  expect tab.count(css(".numbers button")) == 48
  tab.click("Show all 810")
  expect tab.count(css(".numbers button")) == 810
  for whose in ["Ivy", "Dad"] { choose(tab, whose) }
  expect tab.count(css(".numbers button")) == 48
}

test "but it stays long while its ticket is chosen, even if nothing fits for a moment" {
  tab = open_list(seed: 3, grade: :tricky)
  choose(tab, "Dad")
  tab.click("Show all 810")
  tab.press("0")
  expect listed(tab) == ""
  tab.press("backspace")
  expect tab.count(css(".numbers button")) == 810
}

test "tickets can be considered together, whichever comes first" {
  tab = open_list()
  tab.click("With Baby Bo’s")
  expect rows(tab) == ["27 54"] and tally(tab) == "1 way to fill these two together."

  // Biscuit's is a multiple of 27 that ends in 4, and its middle digit starts Mum's.
  tab.click("With Biscuit’s")
  expect rows(tab) == ["27 54 324", "27 54 594", "27 54 864"]
  expect tab.texts(css(".ways th")) == ["Grandma", "Baby Bo", "Biscuit"]
  expect tab.texts(css(".ways tr:first-child mark")).join("") == "27544"
  tab.click("Pencil in 27, 54 and 594")
  expect drawn_digits(tab) == "...#. .#... .5.#. #9.2# 54#7#"
}

test "a ticket can be taken out of the group again" {
  tab = open_list()
  for whose in ["Baby Bo", "Biscuit", "Baby Bo"] { tab.click("With {whose}’s") }
  expect tab.texts(css(".ways th")) == ["Grandma", "Biscuit"]
}

test "a group has at most four, and lasts until the pencil leaves it" {
  tab = open_list()
  for whose in ["Baby Bo", "Biscuit", "Mum"] { tab.click("With {whose}’s") }
  expect rows(tab).size == 10 and tab.is_disabled("With Ivy’s")
  tab.click(square(5, 1))
  expect tab.count(css(".ways th")) == 4
  choose(tab, "Dad")
  expect tab.count(css(".ways")) == 0
  tab.click("With Ada’s")
  expect tally(tab).starts_with("There are too many ways to list.")
}

test "two tickets that each have many numbers can have few ways, whichever comes first" {
  tab = open_list(seed: 8, grade: :tricky)
  quarters = [116, 132, 133, 149, 166, 182, 183, 199, 216, 232, 233, 249]
  consider(tab, ["Mum", "Cousin Sam"])
  expect tally(tab) == "12 ways to fill these two together."
  expect rows(tab) == quarters.map(mum => "{mum} {mum * 4}")

  tab.click("Hide the list")
  tab.click("List the numbers that fit")
  consider(tab, ["Cousin Sam", "Mum"])
  expect rows(tab) == quarters.map(mum => "{mum * 4} {mum}")
}

test "their shared digits are highlighted" {
  tab = open_list(seed: 4)
  consider(tab, ["Aunt Flo", "Uncle"])
  expect tally(tab) == "81 ways to fill these two together."
  listed_rows = rows(tab)
  expect listed_rows.size == 81 and listed_rows[0] == "1011 911" and listed_rows[80] == "1099 999"
  expect tab.texts(css(".ways td:nth-child(1) mark")).join("") == "10".repeat(81)
  expect tab.texts(css(".ways td:nth-child(2) mark")).join("") == "9".repeat(81)
}

test "a wrong digit leaves them no way, however many numbers each has" {
  tab = open_list(seed: 4)

  // Hers is 1 Across.
  write(tab, "Aunt Flo", "2")
  consider(tab, ["Aunt Flo", "Uncle"])
  expect tally(tab) == "Nothing fits, so a digit in the grid must be wrong."
}

test "three or four tickets can have few ways, though fewer of them have many" {
  tab = open_list(seed: 23, grade: :tricky)
  consider(tab, ["Baby Bo", "Uncle", "Dad"])
  expect tally(tab) == "3 ways to fill these three together."
  expect rows(tab) == ["339 113 112", "342 114 113", "684 228 227"]
  tab.click("With Grandma’s")
  expect tally(tab) == "1 way to fill these four together."
  expect rows(tab) == ["684 228 227 216"]
}

test "a long table is listed in full" {
  tab = open_list(seed: 6, grade: :tricky)
  consider(tab, ["Biscuit", "Pickle", "Cousin Jo"])
  expect tally(tab) == "180 ways to fill these three together."
  listed_rows = rows(tab)
  expect listed_rows.size == 180 and Set.of(listed_rows).size == 180
  expect listed_rows[0] == "500 100 1551" and listed_rows[179] == "975 195 9999"
}

test "1,170 ways are too many to list" {
  tab = open_list(seed: 4)
  consider(tab, ["Dad", "Cousin Sam", "Pickle"])
  expect tally(tab) == "There are too many ways to list. Try a ticket that has fewer numbers."
}

test "where it has to stop before it knows, it says so, and not that there are too many" {
  tab = open_list(seed: 39, grade: :tricky)
  consider(tab, ["Pickle", "Baby Bo", "Cousin Sam", "Mum"])
  expect tally(tab)
    == "The page looked for the ways, but couldn’t work them out. Try fewer tickets, or write in more digits."
  expect tab.count(css(".ways")) == 0
}

test "the reminder is for the chosen ticket's clue" {
  tab = open_raffle()
  expect tab.is_visible("The powers of 3 are 3, 3 × 3, 3 × 3 × 3, and so on.")
  choose(tab, "Mum")
  expect tab.is_visible("A palindrome reads the same backwards.")
}
