import test_tabs { BrowserTab, css, wait }
import ./playing {
  answer, choose, counts_left, drawn_digits, empty, open_raffle, open_to_strike, rows, strike,
  write,
}

with test_tabs

test "a hint says where to look, then why, and writes nothing until it's asked to" {
  tab = open_raffle()
  tab.click("Hint")
  tab.click("Give me a hint")
  expect tab.is_visible("Look at Grandma’s and Baby Bo’s together")
  expect tab.texts(css(".ticket[aria-current] strong")) == ["Baby Bo’s", "Grandma’s"]
  expect tab.is_visible("That’s enough to settle 4 more digits.")
    and tab.count(css(".conclusion")) == 0
  tab.click("Show me how")
  expect tab.texts(css(".conclusion")) == ["So Grandma’s is 27 and Baby Bo’s is 54."]
  expect drawn_digits(tab) == empty
  tab.click("Pencil that in")
  expect drawn_digits(tab) == "...#. .#... ...#. #..2# 54#7#" and tab.count(css(".related")) == 0
}

test "a hint starts from the player's digits, and stays until they've followed it" {
  tab = open_raffle()
  write(tab, "Grandma", "27")
  tab.click("Hint")
  tab.click("Give me a hint")
  expect tab.is_visible("Look at Baby Bo’s ticket")
  tab.press("5")
  expect tab.is_visible("Look at Baby Bo’s ticket")
  tab.press("4")
  expect tab.is_visible("Give me a hint")
}

test "wrong digits come first, and only those are crossed out" {
  tab = open_raffle()
  write(tab, "Dad", "599")
  write(tab, "Baby Bo", "64")
  expect tab.count(css(".cross")) == 0
  tab.click("Hint")
  tab.click("Give me a hint")
  expect tab.is_visible("3 digits are wrong")
  expect tab.texts(css(".square:has(.cross) .digit")) == ["9", "9", "6"]

  // A digit that's been changed isn't judged again until another hint is asked for.
  write(tab, "Baby Bo", "7")
  tab.click("Rub them out")
  expect drawn_digits(tab) == "5..#. .#... ...#. #...# 74#.#" and tab.count(css(".cross")) == 0
}

test "a hint that rests on digits is withdrawn when those are rubbed out" {
  tab = open_raffle()
  write(tab, "Grandma", "27")
  tab.click("Hint")
  tab.click("Give me a hint")
  tab.click("Clear")
  expect tab.is_visible("Give me a hint")
}

test "a hint that was followed on the empty grid doesn't come back after Clear" {
  tab = open_raffle(seed: 4)
  for button in ["Hint", "Give me a hint", "Show me how", "Pencil that in", "Clear"] {
    tab.click(button)
  }

  expect tab.is_visible("Give me a hint") and tab.texts(css(".drawer h2")) == ["Stuck?"]
}

type Progress = noted | begun | followed

test "Clear in any tab ends any hint at any stage, and the old digits don't bring it back" {
  set_time_limit(120s)
  tab = open_raffle()

  // Hers is 27. The hint is then for an empty grid, for a right digit, or for a wrong one.
  digit = each("", "2", "9")
  write(tab, "Grandma", digit)
  tab.click("Hint")
  tab.click("Give me a hint")
  match each(Progress.all) {
    :noted => for key in ["m", "1", "m"] { tab.press(key) }
    :begun => tab.press("1")
    :followed => {
      while not tab.is_visible("Stuck?") { tab.click(css(".drawer .primary")) }
      write(tab, "Dad", "5")
    }
  }

  clearing = if each(true, false) { tab } else { open_raffle() }
  clearing.click("Clear")
  wait(1s)
  expect tab.texts(css(".drawer h2")) == ["Stuck?"] and tab.count(css(".ticket[aria-current]")) == 1
  write(tab, "Grandma", digit)
  expect tab.texts(css(".drawer h2")) == ["Stuck?"] and tab.count(css(".cross")) == 0
}

test "Undo after Clear brings back the digits, and not the hint" {
  tab = open_raffle()
  write(tab, "Grandma", each("27", "99"))
  for button in ["Hint", "Give me a hint", "Clear", "Undo"] { tab.click(button) }
  expect tab.count(css(".digit")) == 2 and tab.texts(css(".drawer h2")) == ["Stuck?"]
}

test "hints alone finish the raffle" {
  tab = open_raffle()
  tab.click("Hint")
  for _ in 0..8 {
    for button in ["Give me a hint", "Show me how", "Pencil that in"] { tab.click(button) }
  }

  expect drawn_digits(tab) == answer
}

test "a hint doesn't follow the player to another raffle" {
  tab = open_raffle()
  tab.click("Hint")
  tab.click("Give me a hint")
  tab.click("Tricky")
  wait(1s)
  tab.click("Hint")
  expect tab.is_visible("Give me a hint")
}

const all_right = "Your digits are right so far."

test "digits that are written after a hint can be checked" {
  tab = open_raffle(seed: 4)
  tab.click("Hint")
  tab.click("Give me a hint")
  expect not tab.is_visible("Check my digits") and not tab.is_visible(all_right)

  // Hers is 144. The hint stays whatever is written, or its going would give the digits away.
  nudge = tab.texts(css(".drawer h2"))
  write(tab, "Grandma", "11")
  expect tab.texts(css(".drawer h2")) == nudge and tab.count(css(".cross")) == 0
  expect not tab.is_visible(all_right)
  tab.click("Check my digits")
  expect tab.is_visible("1 digit is wrong") and not tab.is_visible("Check my digits")
  tab.click("Rub it out")
  expect tab.texts(css(".digit")) == ["1"]
}

test "a wrong digit far from the hint's tickets is found too, and so is one after that" {
  tab = open_raffle()
  tab.click("Hint")
  tab.click("Give me a hint")
  write(tab, "Dad", "9")
  tab.click("Check my digits")
  expect tab.is_visible("1 digit is wrong")
  write(tab, "Baby Bo", "6")
  expect tab.texts(css(".square:has(.cross) .digit")) == ["9"]
  tab.click("Check my digits")
  expect tab.texts(css(".square:has(.cross) .digit")) == ["9", "6"]
}

test "right digits are called right only once they've been checked, and get a hint of their own" {
  tab = open_raffle()
  tab.click("Hint")
  tab.click("Give me a hint")
  write(tab, "Grandma", "27")
  expect tab.is_visible("Look at Grandma’s and Baby Bo’s together")
    and not tab.is_visible(all_right)
  tab.click("Check my digits")
  expect tab.is_visible("Look at Baby Bo’s ticket") and tab.is_visible(all_right)
  expect not tab.is_visible("Check my digits")
}

fn ask(tab: BrowserTab) {
  tab.click("Hint")
  tab.click("Give me a hint")
}

fn heading(tab: BrowserTab) -> Text { tab.texts(css(".drawer h2")).join(" ") }

test "Undo brings back a hint that was followed, as a nudge, and Redo ends it again" {
  tab = open_raffle(seed: 3, grade: :tricky)
  ask(tab)
  for button in ["Show me how", "Pencil that in"] { tab.click(button) }
  expect tab.texts(css(".digit")) == ["9"] and tab.texts(css("#square-19 .digit")) == ["9"]
  expect heading(tab) == "Stuck?"
  tab.click("Undo")
  expect heading(tab) == "Look at Grandma’s and Ivy’s together" and tab.is_visible("Show me how")
  tab.click("Redo")
  expect heading(tab) == "Stuck?"
}

// Strikes these from a ticket's list, and goes back to the hint.
fn strike_for(tab: BrowserTab, whose: Str, numbers: [Int]) {
  tab.click("What fits")
  choose(tab, whose)
  for button in tab.texts(css(".company [aria-pressed=true]")) { tab.click("With {button}") }
  strike(tab, numbers)
  tab.click("Hint")
}

test "a hint names the ticket whose true number is struck, and no number, and brings all back" {
  tab = open_to_strike()
  strike(tab, [4096, 8192])
  ask(tab)
  expect tab.texts(css(".drawer > *")) == [
    "Look again at Grandma’s list",
    "You’ve struck out the true number.",
    "Bring back all its numbers",
  ]
  tab.click("Bring back all its numbers")
  expect counts_left(tab) == ""
  tab.click("Give me a hint")
  expect heading(tab) == "Look at Grandma’s and Ivy’s together"
}

test "wrong digits come before a wrong strike, and winning goes by digits alone" {
  tab = open_to_strike()
  strike(tab, [8192])
  write(tab, "Grandma", "4096")
  ask(tab)
  expect tab.texts(css(".square:has(.cross) .digit")) == ["4", "0", "6"]
  tab.click("Rub them out")
  tab.click("Give me a hint")
  expect heading(tab) == "Look again at Grandma’s list"
  for (whose, digits) in [
    ("Uncle", "637"), ("Baby Bo", "546"), ("Grandpa", "191"), ("Ivy", "19"), ("Biscuit", "482"),
    ("Mum", "5824"), ("Grandma", "8192"),
  ] {
    write(tab, whose, digits)
  }

  expect tab.is_visible("Every ticket found!")
}

test "a step goes by digits alone, and offers its check again once strikes change" {
  tab = open_to_strike()
  strike(tab, [1024])
  ask(tab)
  tab.click("Show me how")
  expect tab.texts(css(".stages strong"))[0] == "That leaves 1024, 2048, 4096 and 8192."
  expect rows(tab).size == 10 and not tab.is_visible("Check my digits and strikes")
  strike_for(tab, "Grandma", [8192])
  expect heading(tab) == "Look at Grandma’s and Ivy’s together"
  expect tab.is_visible("You’ve changed your strikes since this hint.")
  tab.click("Check my digits and strikes")
  expect heading(tab) == "Look again at Grandma’s list"
    and not tab.is_visible("Check my digits and strikes")
}

test "each ticket is named until its own strikes change, and only those named are brought back" {
  tab = open_to_strike()
  for (whose, number) in [("Grandma", 8192), ("Ivy", 19), ("Pickle", 11)] {
    strike_for(tab, whose, [number])
  }

  tab.click("Give me a hint")
  write(tab, "Uncle", "1")
  strike_for(tab, "Pickle", [12])
  expect heading(tab) == "Look again at Ivy’s and Grandma’s lists"
  expect tab.is_visible("You’ve changed your digits and strikes since this hint.")
  tab.press("ctrl+z")
  tab.press("ctrl+z")
  tab.click("Bring back all their numbers")
  expect counts_left(tab) == "Pickle’s 89 left"
  tab.click("Undo")

  // Her true number is still struck, but to say so would judge each strike without being asked.
  strike_for(tab, "Ivy", [11])
  expect heading(tab) == "Look again at Grandma’s list"
  tab.click("Bring back all its numbers")
  expect counts_left(tab) == "Ivy’s 19 left, Pickle’s 89 left" and heading(tab) == "Stuck?"
}

test "Clear ends a hint about strikes too" {
  tab = open_to_strike()
  strike(tab, [8192])
  ask(tab)
  for button in ["Clear", "Undo"] { tab.click(button) }
  expect heading(tab) == "Stuck?" and counts_left(tab) == "Grandma’s 3 left"
}
