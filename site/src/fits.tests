import test_tabs { BrowserTab, css }
import ./playing { choose, drawn_digits, empty, open_raffle, square, write }

with test_tabs

fn open_list() -> BrowserTab {
  tab = open_raffle()
  tab.click("List the numbers that fit")
  tab
}

fn listed(tab: BrowserTab) -> Text { tab.texts(css(".numbers button")).join(" ") }

fn rows(tab: BrowserTab) -> List<Text> {
  tab.texts(css(".ways .serial")).chunks(tab.count(css(".ways th"))).map(row => row.join(" "))
}

test "the list is closed until it's asked for, and the opening has a handful" {
  tab = open_raffle()
  expect listed(tab) == ""
  tab.click("List the numbers that fit")
  expect listed(tab) == "27 81" and tab.texts(css(".tally")) == ["2 numbers fit."]
  tab.click("Hide the list")
  expect listed(tab) == ""
}

test "a number from the list is pencilled in as one move, and narrows the other lists" {
  tab = open_list()
  tab.click("Pencil in 27")
  choose(tab, "Mum")

  // It's a palindrome that ends in Grandma's 2.
  expect listed(tab) == "202 212 222 232 242 252 262 272 282 292"
  expect tab.texts(css(".numbers mark")).join("") == "2222222222"
  choose(tab, "Baby Bo")
  expect listed(tab) == "54" and tab.texts(css(".tally")) == ["1 number fits."]
  tab.click("Undo")
  expect drawn_digits(tab) == empty
}

test "the list goes by the player's digits, even wrong ones" {
  tab = open_list()
  write(tab, "Grandma", "81")
  expect listed(tab) == "81"
  choose(tab, "Baby Bo")
  expect tab.texts(css(".tally")) == ["Nothing fits, so a digit in the grid must be wrong."]
}

test "a long list says what it's waiting on, and shows the rest when asked" {
  tab = open_list()
  choose(tab, "Ivy")

  // Her middle digit starts Biscuit's ticket, so it isn't 0: that's 9 × 9 × 10.
  expect tab.texts(css(".tally"))
    == ["810 numbers fit. That’s without its clue, which waits on Mum’s and Grandma’s."]
  expect tab.count(css(".numbers button")) == 48
  tab.click("Show all 810")
  expect tab.count(css(".numbers button")) == 810 and listed(tab).ends_with("998 999")
}

test "tickets can be considered together, whichever comes first" {
  tab = open_list()
  tab.click("With Baby Bo’s")
  expect rows(tab) == ["27 54"]
    and tab.texts(css(".tally")) == ["1 way to fill these two together."]

  // Biscuit's is a multiple of 27 that ends in 4, and its middle digit starts Mum's.
  tab.click("With Biscuit’s")
  expect rows(tab) == ["27 54 324", "27 54 594", "27 54 864"]
  expect tab.texts(css(".ways th")) == ["Grandma", "Baby Bo", "Biscuit"]
  expect tab.texts(css(".ways tr:first-child mark")).join("") == "27544"
  tab.click("Pencil in 27, 54 and 594")
  expect drawn_digits(tab) == "...#. .#... .5.#. #9.2# 54#7#"
}

test "a group has at most four, and lasts until the pencil leaves it" {
  tab = open_list()
  for whose in ["Baby Bo", "Biscuit", "Mum"] { tab.click("With {whose}’s") }
  expect rows(tab).size == 10 and tab.is_disabled("With Ivy’s")
  tab.click(square(5, 1))
  expect tab.count(css(".ways th")) == 4
  choose(tab, "Dad")
  expect tab.count(css(".ways")) == 0
  tab.click("With Ada’s")
  expect tab.texts(css(".tally"))[0].starts_with("There are too many ways to list.")
}
