// What strikes do to tickets that are considered together.
import random
import test_tabs { BrowserTab, css, wait }
import ./maybes { Maybes }
import ./playing {
  choose, consider, counts_left, listed, note, open_list, open_to_strike, open_with_maybes, rows,
  serial, strike, struck, tally, write,
}
import ./puzzle { Grade }
import ./setter { Seed }
import ./trial

const too_many = "There are too many ways to list. Try a ticket that has fewer numbers."

test "the limit of 200 counts only the ways that are left, and the highlights go by those"
    with test_tabs {
  tab = open_to_strike()

  // Each of Grandma's numbers has 81 ways with Grandpa's.
  for number in [1024, 2048] {
    tab.click("With Grandpa’s")
    expect tally(tab) == too_many
    tab.click("With Grandpa’s")
    strike(tab, [number])
  }

  tab.click("With Grandpa’s")
  expect tally(tab) == "162 ways to fill these two together." and rows(tab).size == 162
  expect tab.texts(css(".ways mark")).join("") == "9".repeat(162) and tab.count(css(".digit")) == 0
}

test "strikes can leave a group no way, and don't touch the list of a ticket that crosses"
    with test_tabs {
  tab = open_to_strike()
  strike(tab, [4096, 8192])
  tab.click("With Ivy’s")
  expect tally(tab) == "Nothing is left, so a digit or a strike must be wrong."
  tab.click("With Ivy’s")
  choose(tab, "Ivy")
  expect tally(tab) == "21 numbers fit."
  tab.click("With Dad’s")
  expect rows(tab).size == 7
}

test "a strike is blamed only if its ticket is chosen" with test_tabs {
  tab = open_to_strike()
  strike(tab, [1024])
  write(tab, "Ivy", "9")
  consider(tab, ["Ivy", "Dad"])
  expect tally(tab) == "Nothing fits, so a digit in the grid must be wrong."
  tab.click("With Grandma’s")
  expect tally(tab) == "Nothing is left, so a digit or a strike must be wrong."
}

// Presses "Keep only these" for a group that has this many ways, and gives its rows.
fn keep(tab: BrowserTab, names: [Str], ways: Int) -> List<Text> {
  consider(tab, names)
  before = rows(tab)
  tab.click("Keep only these")
  expect before.size == ways and rows(tab) == before
  for whose in reverse names[1..] { tab.click("With {whose}’s") }
  before
}

fn list_of(tab: BrowserTab, whose: Str) -> Text {
  choose(tab, whose)
  tab.texts(css(".numbers button:not(:has(s))")).join(" ")
}

test "keeping only a group's ways narrows the next group's, and is one change" with test_tabs {
  tab = open_list(seed: 3, grade: :tricky)
  _ = keep(tab, ["Grandma", "Ivy"], 10)
  expect list_of(tab, "Grandma") == "4096 8192" and list_of(tab, "Ivy") == "19 29 59 79 89"
  expect tally(tab) == "21 numbers fit, and 5 are left."
  expect keep(tab, ["Ivy", "Dad"], 2) == ["19 361", "29 841"]
  choose(tab, "Dad")
  expect tally(tab).starts_with("810 numbers fit, and 2 are left.") and listed(tab) == "361 841"
  expect tab.count(css(".digit")) == 0
  tab.click("Undo")
  expect counts_left(tab) == "Ivy’s 5 left, Grandma’s 2 left"
}

test "lists can be whittled down, and are saved, shared, cleared and brought back" with test_tabs {
  set_time_limit(120s)
  (tab, other) = (open_list(seed: 3, grade: :tricky), open_list(seed: 3, grade: :tricky))
  _ = keep(tab, ["Grandma", "Ivy"], 10)
  _ = keep(tab, ["Ivy", "Dad"], 2)
  _ = keep(tab, ["Ivy", "Ada"], 2)
  _ = keep(tab, ["Grandma", "Pickle"], 6)
  _ = keep(tab, ["Mum", "Pickle", "Ada"], 6)
  counts =
    "Ivy’s 2 left, Pickle’s 3 left, Dad’s 2 left, Mum’s 6 left, Grandma’s 2 left, Ada’s 2 left"
  expect counts_left(tab) == counts
  tab.reload()
  wait(1s)
  tab.click("List the numbers that fit")
  for it in [tab, other] {
    expect counts_left(it) == counts and list_of(it, "Mum") == "1456 1472 2912 2944 5824 5888"
    expect tally(it).starts_with("8,100 numbers fit, and 6 are left.")
  }

  tab.click("Clear")
  expect counts_left(tab) == ""
  tab.click("Undo")
  expect counts_left(tab) == counts
}

test "it strikes only the numbers that fit just now" with test_tabs {
  tab = open_list(seed: 3, grade: :tricky)
  write(tab, "Grandma", "4096")
  _ = keep(tab, ["Ivy", "Dad"], 2)
  write(tab, "Grandma", "4096")
  for _ in 0..4 { tab.press("backspace") }
  choose(tab, "Ivy")
  expect struck(tab) == "59 79 89" and counts_left(tab) == "Ivy’s 18 left, Dad’s 2 left"
}

test "a press says what it has left, and keeps the focus" with test_tabs {
  tab = open_list(seed: 3, grade: :tricky)
  tab.click("With Ivy’s")
  tab.press_in("Keep only these", "enter")
  expect tab.texts(css(".keeping p")) == ["Grandma’s has 2 numbers left. Ivy’s has 5 numbers left."]
  expect tab.is_focused("Keep only these")
}

test "a press that strikes nothing isn't a change, to Backspace or to Undo" with test_tabs {
  tab = open_list(seed: 3, grade: :tricky)

  // Once hers is finished, just its factors fit Pickle's.
  write(tab, "Grandma", "8192")
  write(tab, "Grandma", "8")
  for button in ["With Pickle’s", "Keep only these", "Rub out"] { tab.click(button) }
  expect serial(tab, 8) == "·192" and counts_left(tab) == ""
  for button in ["Undo", "Keep only these", "Undo"] { tab.click(button) }
  expect serial(tab, 8) == "819·"
}

const spares =
  "A maybe could be wrong, so that button spares any number that only your maybes rule out."

test "a wrong maybe doesn't get a true number struck" with test_tabs {
  tab = open_with_maybes()

  // Ivy's is 19 and Dad's is 361, so this hides the true way.
  note(tab, "Ivy", "2")
  tab.click("With Dad’s")
  expect rows(tab) == ["23 529", "29 841"] and tab.is_visible(spares)
  tab.click("Keep only these")
  expect counts_left(tab) == "Dad’s 7 left"
  tab.click("Use my maybes")
  expect rows(tab).size == 7 and rows(tab).has("19 361") and not tab.is_visible(spares)
}

test "a number that goes against a maybe doesn't fit, so it isn't struck" with test_tabs {
  tab = open_with_maybes()
  note(tab, "Ivy", "12")
  _ = keep(tab, ["Ivy", "Grandma"], 4)
  expect counts_left(tab) == "Ivy’s 2 left, Grandma’s 2 left"
  tab.click("Use my maybes")
  expect struck(tab) == "11 13 17 23"
}

test "it works on a table that would be too long without the maybes" with test_tabs {
  tab = open_with_maybes()
  note(tab, "Grandma", "48")
  _ = keep(tab, ["Grandma", "Grandpa"], 162)
  expect counts_left(tab) == "Grandpa’s 162 left"
}

test "it strikes nothing, and says so, if there's too much to check without them" with test_tabs {
  tab = open_with_maybes()
  choose(tab, "Mum")
  for key in ["m", "5", "down", "7", "8", "down", "2", "down", "4"] { tab.press(key) }
  tab.click("With Biscuit’s")
  tab.click("Keep only these")
  expect tab.is_visible(
    "Nothing was struck. A maybe could be wrong, and without yours there’s too much to check."
  )
  expect counts_left(tab) == ""
}

test "however groups are kept while the digits are right, each true number is left" (seed: Seed) {
  set_time_limit(120s)
  var rng = random.new(seed), strikes = Strikes()
  puzzle = setter.set_puzzle(seed, Grade.all[seed % 2])
  crossword = puzzle.crossword
  for _ in 0..6 {
    grid = puzzle.answer.map(digit => if rng.below(3) == 0 { digit } else { none })
    tickets = crossword.tickets_in(rng.below(crossword.clues.size))
    :every_way(ways) = listing.list_ways(crossword, grid, Notes { strikes }, tickets) else continue
    strikes = keeping_only(crossword, grid, Notes { strikes }, ways) else panic("it has no maybes")
    for column, ticket in tickets {
      expect Set.of(listing.numbers_left(crossword, grid, Notes { strikes }, ticket))
        == Set.of(ways.rows().map(row => row[column]))
    }

    for ticket, truth in crossword.numbers_in(puzzle.answer) {
      expect truth is some(number) and not strikes.has(ticket, number)
    }
  }
}

test "with any maybes, it strikes just the numbers that fit and that plain trial finds in no way" (
  seed: Seed,
) {
  set_time_limit(120s)
  var rng = random.new(seed)
  puzzle = setter.set_puzzle(seed, Grade.all[seed % 2])
  question = trial.random_question(edit rng, puzzle)
  (crossword, grid) = (question.crossword, question.grid)
  notes = Notes { maybes: Maybes { by_square: trial.random_maybes(edit rng, puzzle) } }
  :every_way(shown) = listing.list_ways(crossword, grid, notes, question.tickets) else return
  every_row = question.ways()
  var expected = Strikes()
  for column, ticket in question.tickets {
    given = Set.of(every_row.map(row => row[column]))
    numbers = listing.numbers_left(crossword, grid, notes, ticket)
    expected.strike(ticket, numbers.filter(number => not given.has(number)))
  }

  expect keeping_only(crossword, grid, notes, shown)
    == if every_row.size > 10_000 { none } else { some(expected) }
}
