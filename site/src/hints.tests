import test_tabs { css, open_tab, wait }
import ./playing { answer, drawn_digits, empty, open_raffle, write }

with test_tabs

test "a hint says where to look, then why, and writes nothing until it's asked to" {
  tab = open_raffle()
  tab.click("Hint")
  tab.click("Give me a hint")
  expect tab.is_visible("Look at Grandma’s and Baby Bo’s together")
  expect tab.texts(css(".ticket[aria-current] strong")) == ["Baby Bo’s", "Grandma’s"]
  expect tab.is_visible("That’s enough to settle 4 more digits.")
    and tab.count(css(".conclusion")) == 0
  tab.click("Show me how")
  expect tab.texts(css(".conclusion")) == ["So Grandma’s is 27 and Baby Bo’s is 54."]
  expect drawn_digits(tab) == empty
  tab.click("Pencil that in")
  expect drawn_digits(tab) == "...#. .#... ...#. #..2# 54#7#" and tab.count(css(".related")) == 0
}

test "a hint starts from the player's digits, and stays until they've followed it" {
  tab = open_raffle()
  write(tab, "Grandma", "27")
  tab.click("Hint")
  tab.click("Give me a hint")
  expect tab.is_visible("Look at Baby Bo’s ticket")
  tab.press("5")
  expect tab.is_visible("Look at Baby Bo’s ticket")
  tab.press("4")
  expect tab.is_visible("Give me a hint")
}

test "wrong digits come first, and only those are crossed out" {
  tab = open_raffle()
  write(tab, "Dad", "599")
  write(tab, "Baby Bo", "64")
  expect tab.count(css(".cross")) == 0
  tab.click("Hint")
  tab.click("Give me a hint")
  expect tab.is_visible("3 digits are wrong")
  expect tab.texts(css(".square:has(.cross) .digit")) == ["9", "9", "6"]

  // A digit that's been changed isn't judged again until another hint is asked for.
  write(tab, "Baby Bo", "7")
  tab.click("Rub them out")
  expect drawn_digits(tab) == "5..#. .#... ...#. #...# 74#.#" and tab.count(css(".cross")) == 0
}

test "a hint that rests on digits is withdrawn when those are rubbed out" {
  tab = open_raffle()
  write(tab, "Grandma", "27")
  tab.click("Hint")
  tab.click("Give me a hint")
  tab.click("Clear")
  expect tab.is_visible("Give me a hint")
}

test "a hint that was followed on the empty grid doesn't come back after Clear" {
  tab = open_raffle(seed: 4)
  for button in ["Hint", "Give me a hint", "Show me how", "Pencil that in", "Clear"] {
    tab.click(button)
  }

  expect tab.is_visible("Give me a hint") and tab.texts(css(".drawer h2")) == ["Stuck?"]
}

type Progress = noted | begun | followed

test "Clear in any tab ends any hint at any stage, and the old digits don't bring it back" {
  set_time_limit(120s)
  tab = open_raffle()

  // Hers is 27. The hint is then for an empty grid, for a right digit, or for a wrong one.
  digit = each("", "2", "9")
  write(tab, "Grandma", digit)
  tab.click("Hint")
  tab.click("Give me a hint")
  match each(Progress.all) {
    :noted => for key in ["m", "1", "m"] { tab.press(key) }
    :begun => tab.press("1")
    :followed => {
      while not tab.is_visible("Stuck?") { tab.click(css(".drawer .primary")) }
      write(tab, "Dad", "5")
    }
  }

  clearing = if each(true, false) { tab } else { open_raffle() }
  clearing.click("Clear")
  wait(1s)
  expect tab.texts(css(".drawer h2")) == ["Stuck?"] and tab.count(css(".ticket[aria-current]")) == 1
  write(tab, "Grandma", digit)
  expect tab.texts(css(".drawer h2")) == ["Stuck?"] and tab.count(css(".cross")) == 0
}

test "Undo after Clear brings back the digits, and not the hint" {
  tab = open_raffle()
  write(tab, "Grandma", each("27", "99"))
  for button in ["Hint", "Give me a hint", "Clear", "Undo"] { tab.click(button) }
  expect tab.count(css(".digit")) == 2 and tab.texts(css(".drawer h2")) == ["Stuck?"]
}

test "hints alone finish the raffle" {
  tab = open_raffle()
  tab.click("Hint")
  for _ in 0..8 {
    for button in ["Give me a hint", "Show me how", "Pencil that in"] { tab.click(button) }
  }

  expect drawn_digits(tab) == answer
}

test "a hint doesn't follow the player to another raffle" {
  tab = open_raffle()
  tab.click("Hint")
  tab.click("Give me a hint")
  tab.click("Tricky")
  wait(1s)
  tab.click("Hint")
  expect tab.is_visible("Give me a hint")
}

const all_right = "Your digits are right so far."

test "digits that are written after a hint can be checked" {
  tab = open_tab("/?seed=4&grade=steady")
  wait(1s)
  tab.click("Hint")
  tab.click("Give me a hint")
  expect not tab.is_visible("Check my digits") and not tab.is_visible(all_right)

  // Hers is 144. The hint stays whatever is written, or its going would give the digits away.
  nudge = tab.texts(css(".drawer h2"))
  write(tab, "Grandma", "11")
  expect tab.texts(css(".drawer h2")) == nudge and tab.count(css(".cross")) == 0
  expect not tab.is_visible(all_right)
  tab.click("Check my digits")
  expect tab.is_visible("1 digit is wrong") and not tab.is_visible("Check my digits")
  tab.click("Rub it out")
  expect tab.texts(css(".digit")) == ["1"]
}

test "a wrong digit far from the hint's tickets is found too, and so is one after that" {
  tab = open_raffle()
  tab.click("Hint")
  tab.click("Give me a hint")
  write(tab, "Dad", "9")
  tab.click("Check my digits")
  expect tab.is_visible("1 digit is wrong")
  write(tab, "Baby Bo", "6")
  expect tab.texts(css(".square:has(.cross) .digit")) == ["9"]
  tab.click("Check my digits")
  expect tab.texts(css(".square:has(.cross) .digit")) == ["9", "6"]
}

test "right digits are called right only once they've been checked, and get a hint of their own" {
  tab = open_raffle()
  tab.click("Hint")
  tab.click("Give me a hint")
  write(tab, "Grandma", "27")
  expect tab.is_visible("Look at Grandma’s and Baby Bo’s together")
    and not tab.is_visible(all_right)
  tab.click("Check my digits")
  expect tab.is_visible("Look at Baby Bo’s ticket") and tab.is_visible(all_right)
  expect not tab.is_visible("Check my digits")
}
