// What strikes do to tickets that are considered together.
import test_tabs { css }
import ./playing { choose, consider, open_to_strike, rows, strike, tally, write }

with test_tabs

const too_many = "There are too many ways to list. Try a ticket that has fewer numbers."

test "the limit of 200 counts only the ways that are left, and the highlights go by those" {
  tab = open_to_strike()

  // Each of Grandma's numbers has 81 ways with Grandpa's.
  for number in [1024, 2048] {
    tab.click("With Grandpa’s")
    expect tally(tab) == too_many
    tab.click("With Grandpa’s")
    strike(tab, [number])
  }

  tab.click("With Grandpa’s")
  expect tally(tab) == "162 ways to fill these two together." and rows(tab).size == 162
  expect tab.texts(css(".ways mark")).join("") == "9".repeat(162) and tab.count(css(".digit")) == 0
}

test "strikes can leave a group no way, and don't touch the list of a ticket that crosses" {
  tab = open_to_strike()
  strike(tab, [4096, 8192])
  tab.click("With Ivy’s")
  expect tally(tab) == "Nothing is left, so a digit or a strike must be wrong."
  tab.click("With Ivy’s")
  choose(tab, "Ivy")
  expect tally(tab) == "21 numbers fit."
  tab.click("With Dad’s")
  expect rows(tab).size == 7
}

test "a strike is blamed only if its ticket is chosen" {
  tab = open_to_strike()
  strike(tab, [1024])
  write(tab, "Ivy", "9")
  consider(tab, ["Ivy", "Dad"])
  expect tally(tab) == "Nothing fits, so a digit in the grid must be wrong."
  tab.click("With Grandma’s")
  expect tally(tab) == "Nothing is left, so a digit or a strike must be wrong."
}
