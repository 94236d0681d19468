import test_tabs { css, open_blank_tab, open_tab, wait }
import time
import ./playing {
  choose, counts_left, drawn_digits, empty, open_raffle, tally, visit, visit_raffle, write,
}
import ./storing { all_stored }

with test_tabs

test "a first visit opens today's raffle, and a later one the raffle that was last open" {
  tab = open_tab("/")
  wait(1s)
  today = "{time.date(Clock.now())}".replace("-", "")
  expect tab.address() == "/?seed={today}&grade=steady" and tab.count(css(".ticket")) == 10
  visit_raffle(tab, 5, :gentle)
  visit(tab, "/")
  expect tab.address() == "/?seed=5&grade=gentle"
  tab.click("Today’s")
  expect tab.address() == "/?seed={today}&grade=gentle"
}

const no_such_raffle = "That link doesn’t name a raffle, so here’s another."

test "a link that lacks a number or a grade takes it from the raffle that was last open" {
  set_time_limit(120s)
  tab = open_raffle(seed: 8, grade: :tricky)
  for (link, seed, is_wrong) in [
    ("/?grade=gentle", 8, false),
    ("/?seed=4", 4, false),
    ("/?seed=5&grade=hard", 5, true),
  ] {
    visit(tab, link)
    expect tab.address() == "/?seed={seed}&grade=gentle" and tab.count(css(".ticket")) == 10
    expect tab.is_visible(no_such_raffle) == is_wrong
  }
}

test "a link that names no raffle says so, and opens one" {
  tab = open_tab(
    each(
      "/?seed=abc",
      "/?seed=0&grade=steady",
      "/?seed=99999999999999999999",
      "/?seed=1&grade=hard",
    )
  )
  wait(1s)
  expect tab.is_visible(no_such_raffle)
  expect tab.count(css(".ticket")) == 10
}

test "each raffle keeps its own digits, through a change of grade, Back and a reload" {
  tab = open_raffle()
  write(tab, "Dad", "524")
  tab.click("Gentle")
  wait(1s)
  expect tab.address() == "/?seed=1&grade=gentle"
  expect tab.count(css(".ticket")) == 10
    and tab.count(css(".digit")) == 0
    and tab.is_disabled("Undo")
  tab.back()
  wait(1s)
  expect drawn_digits(tab).starts_with("524#.")
  tab.press("2")
  tab.click("Undo")
  tab.reload()
  wait(1s)
  expect drawn_digits(tab) == "524#. .#... ...#. #...# ..#.#"
}

test "a raffle's number can be typed, and that doesn't write in the grid" {
  tab = open_raffle()
  tab.press_in("Raffle no.", "4")
  expect drawn_digits(tab) == empty
  tab.type("Raffle no.", "nine")
  tab.click("Go")
  expect tab.is_visible("Raffles are numbered from 1 to 99999999.")
  tab.type("Raffle no.", " 42")
  tab.press("enter")
  expect tab.address() == "/?seed=42&grade=steady" and tab.value("Raffle no.") == "42"
}

test "a new raffle has new clues, and keys that are pressed while it's drawn go nowhere" {
  tab = open_raffle()
  clues = tab.texts(css(".ticket .sentence"))
  tab.click("New raffle")
  expect tab.is_visible("Drawing the tickets…")
  tab.press("5")
  wait(1s)
  expect tab.texts(css(".ticket .sentence")) != clues and tab.count(css(".digit")) == 0
  tab.back()
  wait(1s)
  expect drawn_digits(tab) == empty
}

test "Enter on Clear doesn't erase the faded raffle while the next one is drawn" {
  tab = open_raffle()
  write(tab, "Dad", "524")
  tab.click("Gentle")
  wait(1s)
  tab.back()
  wait(1s)
  tab.focus("Clear")
  tab.forward()
  expect tab.is_visible("Drawing the tickets…")
  tab.press("enter")
  wait(1s)
  tab.back()
  wait(1s)
  expect drawn_digits(tab) == "524#. .#... ...#. #...# ..#.#"
}

test "wherever Tab goes while a raffle is drawn, no key changes what's saved" {
  tab = open_raffle()
  write(tab, "Dad", "524")
  tab.click("List the numbers that fit")
  choose(tab, "Grandma")
  saved = all_stored(tab)
  key = each("enter", "space", "7", "ctrl+z")
  tab.click("Gentle")

  // That's enough to go all round the page. The toolbar is passed over, since it leads elsewhere.
  for _ in 0..50 {
    tab.press("tab")
    if tab.count(css("nav :focus")) == 0 { tab.press(key) }
    expect tab.is_visible("Drawing the tickets…") and all_stored(tab) == saved
  }
}

test "of two quick choices, the later wins" {
  tab = open_raffle()
  tab.click("Gentle")
  tab.click("Steady")
  wait(1s)
  expect drawn_digits(tab) == empty and not tab.is_visible("Drawing the tickets…")
}

test "two tabs on one raffle share a grid, and neither's Undo erases the other's digits" {
  (first, second) = (open_raffle(), open_raffle())
  write(first, "Dad", "524")
  write(second, "Baby Bo", "54")
  wait(1s)
  expect drawn_digits(first) == "524#. .#... ...#. #...# 54#.#"
  expect drawn_digits(second) == drawn_digits(first) and first.is_disabled("Undo")
}

test "it can be played with storage that's damaged or full" {
  tab = open_blank_tab()
  tab.store(:local, "raffles", `{"kept": [7]}`)
  tab.set_storage_full(true)
  visit_raffle(tab, 1, :steady)
  write(tab, "Dad", "524")
  expect drawn_digits(tab).starts_with("524#.")
}

test "it fits a small phone, even with four tickets side by side" {
  tab = open_raffle()
  tab.resize(340, 700)
  tab.click("List the numbers that fit")
  for whose in ["Baby Bo", "Biscuit", "Mum"] { tab.click("With {whose}’s") }
  expect not tab.overflows_horizontally(css("html"))
    and not tab.overflows_horizontally(css(".ways"))
}

test "numbers can be struck and kept by touch on a small phone, and a long step fits it too" {
  set_time_limit(120s)
  tab = open_blank_tab()
  tab.add_touch_screen()
  tab.resize(340, 700)
  visit_raffle(tab, 3, :tricky)
  for control in [
    "List the numbers that fit",
    "Strike out",
    "Strike out 4096",
    "With Ivy’s",
    "Keep only these",
  ] {
    tab.tap(control)

    // Each control is scrolled to the same place, where a quick tap would count as a double one.
    wait(1s)
    expect not tab.overflows_horizontally(css("html"))
  }

  expect counts_left(tab) == "Ivy’s 5 left, Grandma’s 1 left"
  for control in ["Explanation", "Step 5, three tickets together"] { tab.click(control) }
  expect not tab.overflows_horizontally(css("html"))
    and not tab.overflows_horizontally(css(".ways"))
}

test "maybes can be noted and used by touch on a small phone" {
  set_time_limit(120s)
  tab = open_blank_tab()
  tab.add_touch_screen()
  tab.resize(340, 700)
  visit_raffle(tab, 3, :tricky)
  for control in ["Maybes", "Write 8", "List the numbers that fit", "Use my maybes", "With Ivy’s"] {
    tab.tap(control)
    wait(1s)
    expect not tab.overflows_horizontally(css("html"))
  }

  expect tally(tab) == "5 ways to fill these two together."
}

test "nothing that's done at random breaks the page" {
  set_time_limit(5m)
  tab = open_raffle()
  tab.click(each("List the numbers that fit", "Hint", "Explanation"))
  tab.run_random_steps(60)
}
