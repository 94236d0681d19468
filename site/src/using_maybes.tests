// "Use my maybes", in Tricky 3. Grandma's is 4 Down, and Ivy's starts where Ada's ends.
import test_tabs { css, wait }
import ./playing {
  choose, consider, counts_left, listed, note, open_list, open_with_maybes, rows, serial, strike,
  tally, write,
}
import ./storing { all_stored }

with test_tabs

const all_four = "1024 2048 4096 8192"

test "the switch narrows a list, its highlights and the ways that count towards 200" {
  tab = open_list(seed: 3, grade: :tricky)
  note(tab, "Grandma", "48")
  expect listed(tab) == all_four
  tab.click("With Grandpa’s")
  expect tally(tab).starts_with("There are too many ways to list.")
  tab.click("Use my maybes")
  expect tally(tab) == "162 ways to fill these two together." and rows(tab).size == 162
  tab.click("With Grandpa’s")
  expect listed(tab) == "4096 8192" and tally(tab) == "2 numbers fit."
  expect tab.texts(css(".numbers mark")) == ["9", "9"]
}

test "a maybe counts for both tickets of its square, and for no other" {
  tab = open_with_maybes()
  note(tab, "Ivy", "12")
  expect listed(tab) == "11 13 17 19 23 29"
  choose(tab, "Ada")
  expect listed(tab) == "11 12 21 22 31 32 41 42 51 52 61 62 71 72 81 82 91 92"
  expect tally(tab).starts_with("18 numbers fit.")
  choose(tab, "Grandma")
  expect listed(tab) == all_four
  tab.click("With Ivy’s")
  expect rows(tab) == ["4096 19", "4096 29", "8192 19", "8192 29"]
  tab.click("Use my maybes")
  expect rows(tab).size == 10
  choose(tab, "Ada")
  expect tally(tab).starts_with("81 numbers fit.")
}

test "a clue's count agrees with its list, and still needs a strike" {
  tab = open_with_maybes()
  note(tab, "Grandma", "48")
  expect counts_left(tab) == ""
  tab.click("Strike out")
  strike(tab, [4096])
  expect tally(tab) == "2 numbers fit, and 1 is left." and counts_left(tab) == "Grandma’s 1 left"
  tab.click("Use my maybes")
  expect tally(tab) == "4 numbers fit, and 3 are left." and counts_left(tab) == "Grandma’s 3 left"
}

test "strikes and maybes together set the tally, the highlights and the clue's count" {
  tab = open_list(seed: 3, grade: :tricky)
  note(tab, "Ivy", "12")
  for switch in ["Use my maybes", "Strike out"] { tab.click(switch) }
  strike(tab, [11, 13, 17, 23])
  expect tally(tab) == "6 numbers fit, and 2 are left." and counts_left(tab) == "Ivy’s 2 left"
  expect tab.texts(css(".numbers mark")) == ["9", "9"]
  expect tab.texts(css(".numbers button:has(mark)")) == ["19", "29"]
  tab.click("Use my maybes")
  expect tally(tab) == "21 numbers fit, and 17 are left." and counts_left(tab) == "Ivy’s 17 left"
  expect tab.count(css(".numbers mark")) == 0
}

test "a wrong maybe empties just its own tickets' lists, and a hint ignores it" {
  tab = open_with_maybes()
  note(tab, "Grandma", "3")
  expect listed(tab) == ""
  expect tally(tab) == "Nothing fits. A maybe could be what’s wrong, or else a digit."
  choose(tab, "Ivy")
  expect tally(tab) == "21 numbers fit."
  for button in ["Hint", "Give me a hint", "Show me how"] { tab.click(button) }
  expect tab.is_visible("Look at Grandma’s and Ivy’s together") and rows(tab).size == 10
}

test "a digit outranks the maybes under it, and a reload keeps them but not the switch" {
  tab = open_with_maybes()
  note(tab, "Grandma", "48")
  write(tab, "Grandma", "1")
  expect listed(tab) == "1024"
  tab.click("Undo")
  expect listed(tab) == "4096 8192"
  tab.reload()
  wait(1s)
  tab.click("List the numbers that fit")
  expect tab.texts(css(".maybe")) == ["4", "8"] and not tab.is_checked("Use my maybes")
  expect listed(tab) == all_four
}

test "maybes in every square leave two of 8,100, and no zero where a ticket starts" {
  tab = open_with_maybes()
  choose(tab, "Mum")
  expect tally(tab).starts_with("8,100 numbers fit.")
  for key in ["m", "5", "down", "7", "8", "down", "2", "down", "0", "4"] { tab.press(key) }
  expect listed(tab) == "5724 5824" and tally(tab).starts_with("2 numbers fit.")
}

test "a table follows each maybe at once, even from another tab" {
  (tab, other) = (open_with_maybes(), open_list(seed: 3, grade: :tricky))
  consider(tab, ["Ivy", "Grandma"])
  note(tab, "Ivy", "1")
  expect rows(tab) == ["19 4096", "19 8192"]
  wait(1s)
  note(other, "Grandma", "8")
  wait(1s)
  expect rows(tab) == ["19 8192"] and listed(other) == all_four
  note(tab, "Ivy", "1")
  expect rows(tab).size == 5
}

test "the switch isn't saved or a change, works by keyboard, and is off when a raffle opens" {
  tab = open_list(seed: 3, grade: :tricky)
  write(tab, "Grandma", "8192")
  write(tab, "Grandma", "4")
  saved = all_stored(tab)
  tab.press_in("Use my maybes", "space")
  expect tab.is_checked("Use my maybes") and tab.is_focused("Use my maybes")
  expect all_stored(tab) == saved
  tab.press("backspace")
  expect serial(tab, 8) == "·192"
  for button in ["Use my maybes", "Undo", "Use my maybes", "Undo"] { tab.click(button) }
  expect serial(tab, 8) == "8192"
  for button in ["Clear", "Hint", "What fits"] { tab.click(button) }
  expect tab.is_checked("Use my maybes")
  tab.click("Steady")
  wait(1s)
  expect not tab.is_checked("Use my maybes")
}

test "the note on highlights names maybes just where a chosen ticket has some in use" {
  follows = "A highlighted digit is the same in all that’s left, so it follows from your digits"
  (plain, with_maybes) =
    ("{follows} and strikes.", "{follows} and strikes, and from your maybes too.")
  tab = open_with_maybes()
  note(tab, "Ivy", "12")
  note(tab, "Grandma", "48")
  expect tab.is_visible(with_maybes)
  write(tab, "Grandma", "8")
  expect tab.is_visible(plain)
  tab.click("With Ivy’s")
  expect tab.is_visible(with_maybes)
  tab.click("Use my maybes")
  expect tab.is_visible(plain)
}

test "so does the message that nothing is left" {
  tab = open_with_maybes()
  note(tab, "Ivy", "12")
  write(tab, "Grandma", "3")
  expect tally(tab) == "Nothing fits, so a digit in the grid must be wrong."
  tab.click("With Ivy’s")
  expect tally(tab) == "Nothing fits. A maybe could be what’s wrong, or else a digit."
  for button in ["Undo", "With Ivy’s", "Strike out"] { tab.click(button) }
  strike(tab, [4096, 8192])
  tab.click("With Ivy’s")
  expect tally(tab)
    == "Nothing is left. A maybe could be what’s wrong, or else a digit or a strike."
  tab.click("Use my maybes")
  expect tally(tab) == "Nothing is left, so a digit or a strike must be wrong."
}
