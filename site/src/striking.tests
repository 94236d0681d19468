// Striking numbers out of one ticket's list.
import test_tabs { css, wait }
import ./playing {
  choose, counts_left, listed, open_list, open_to_strike, serial, strike, struck, tally, write,
}

with test_tabs

test "a struck number keeps its place, and what's left is counted and highlighted" {
  tab = open_to_strike()
  expect listed(tab) == "1024 2048 4096 8192" and tally(tab) == "4 numbers fit."
  strike(tab, [1024])
  expect tally(tab) == "4 numbers fit, and 3 are left." and tab.count(css(".numbers mark")) == 0
  strike(tab, [2048])
  expect listed(tab) == "1024 2048 4096 8192" and struck(tab) == "1024 2048"
  expect tab.texts(css(".numbers mark")) == ["9", "9"] and tab.count(css(".digit")) == 0
  expect tab.is_visible(
    "A highlighted digit is the same in all that’s left, so it follows from your digits and strikes."
  )
  tab.click("Undo")
  expect struck(tab) == "1024"
  tab.click("Redo")
  tab.click("Bring back 1024, struck out")
  expect struck(tab) == "2048"
}

test "with the switch off a number is pencilled in, struck or not, and the strike stays" {
  tab = open_to_strike()
  strike(tab, [1024])
  tab.click("Strike out")
  tab.click("Pencil in 1024, struck out")
  expect tab.count(css(".digit")) == 4 and struck(tab) == "1024"
  expect tally(tab)
    == "1 number fits, and 0 are left. Nothing is left, so a digit or a strike must be wrong."
  write(tab, "Grandma", "4096")
  expect tally(tab) == "1 number fits, and 1 is left."
  for _ in 0..4 { tab.press("backspace") }
  expect listed(tab) == "1024 2048 4096 8192" and struck(tab) == "1024"
}

test "a clue says how many are left while its ticket has strikes and is unfinished" {
  tab = open_to_strike()
  expect counts_left(tab) == ""
  strike(tab, [1024, 2048])
  expect counts_left(tab) == "Grandma’s 2 left"
  for (digits, says) in [("8", "Grandma’s 1 left"), ("0", "Grandma’s 0 left"), ("8192", "")] {
    write(tab, "Grandma", digits)
    expect counts_left(tab) == says
  }
}

test "the counts go while the explanation's grid is shown, since they aren't about it" {
  tab = open_to_strike()
  strike(tab, [1024])
  for button in ["Explanation", "Walk me through it"] { tab.click(button) }
  expect counts_left(tab) == ""
  tab.click("Back to my grid")
  expect counts_left(tab) == "Grandma’s 3 left"
}

test "the switch stays on from ticket to ticket, and is off when a raffle opens" {
  tab = open_to_strike()
  choose(tab, "Ivy")
  expect tab.is_checked("Strike out")
  tab.click("Steady")
  wait(1s)
  expect not tab.is_checked("Strike out")
}

test "a strike belongs to one ticket, and bringing them all back is one change for just that one" {
  tab = open_to_strike()
  choose(tab, "Ada")
  strike(tab, [11])
  choose(tab, "Ivy")
  expect struck(tab) == "" and tab.is_disabled("Bring them all back")
  strike(tab, [11, 13])

  // No prime starts with 0, so neither strike can be seen.
  write(tab, "Ivy", "0")
  expect tally(tab) == "Nothing is left, so a digit or a strike must be wrong."
  tab.click("Bring them all back")
  expect tally(tab) == "Nothing fits, so a digit in the grid must be wrong."
  tab.press("backspace")
  expect tally(tab) == "21 numbers fit."
  choose(tab, "Ada")
  expect tally(tab).starts_with("81 numbers fit, and 80 are left.")
  for _ in 0..3 { tab.click("Undo") }
  choose(tab, "Ivy")
  expect struck(tab) == "11 13"
}

test "a long list shows the first 48 that are left, until it's asked for all" {
  tab = open_to_strike()
  choose(tab, "Dad")
  numbers = listed(tab).words().list().filter_map(word => word.to_int())
  strike(tab, [numbers[0], numbers[2]])
  expect listed(tab).starts_with("{numbers[1]} {numbers[3]} ") and struck(tab) == ""
  expect tab.count(css(".numbers button")) == 48
  expect tally(tab).starts_with("810 numbers fit, and 808 are left.")
  tab.click("Show all 810")
  expect tab.count(css(".numbers button")) == 810 and struck(tab) == "{numbers[0]} {numbers[2]}"
}

test "the keyboard can strike number after number, and never loses its place" {
  tab = open_list(seed: 3, grade: :tricky)
  tab.focus("Strike out")
  for key in ["space", "tab", "enter", "tab", "space"] { tab.press(key) }
  expect struck(tab) == "1024 2048" and tab.is_focused("Bring back 2048, struck out")
  tab.press_in("Bring them all back", "enter")
  expect struck(tab) == "" and tab.is_focused("Strike out")

  // In a long list each number goes as it's struck.
  choose(tab, "Ada")
  tab.press_in("Strike out 12", "enter")
  expect tab.is_focused("Strike out 13")
  tab.press("enter")
  expect listed(tab).starts_with("11 14 ") and tab.is_focused("Strike out 14")
}

test "a strike ends Backspace's hold on the digit just typed, and the switch doesn't" {
  tab = open_to_strike()
  write(tab, "Grandma", "8192")
  write(tab, "Grandma", "8")
  is_struck = each(true, false)
  if is_struck { strike(tab, [8192]) } else { tab.click("Strike out") }
  tab.press("backspace")
  expect serial(tab, 8) == if is_struck { "8·92" } else { "·192" }
}

test "strikes alone are saved, followed by another tab and cleared" {
  (first, second) = (open_to_strike(), open_to_strike())
  expect first.is_disabled("Clear")
  strike(first, [1024])
  wait(1s)
  strike(second, [2048])
  wait(1s)
  expect struck(first) == "1024 2048" and first.is_disabled("Undo")
  expect struck(open_list(seed: 3, grade: :tricky)) == "1024 2048"
  first.click("Clear")
  wait(1s)
  expect struck(first) == "" and struck(second) == ""
  first.click("Undo")
  wait(1s)
  expect struck(first) == "1024 2048" and struck(second) == "1024 2048"
}

test "strikes that couldn't be saved outlast another tab's, and go with the next change" {
  (first, second) = (open_to_strike(), open_to_strike())
  first.set_storage_full(true)
  strike(first, [1024])
  expect first.is_visible("Your changes couldn't be saved on this device.")
  first.set_storage_full(false)
  strike(second, [4096])
  wait(1s)
  strike(first, [2048])
  expect struck(open_list(seed: 3, grade: :tricky)) == "1024 2048"
}
