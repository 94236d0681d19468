// A browser gives each tab its own copy of storage, which falls behind while the tab is busy. So
// these tabs are in different browsers, and hear of each other's writes only when the test says.
import random
import test_tabs { BrowserTab, open_blank_tab, wait }
import ./playing { go_to, visit_raffle }
import ./storing { all_stored, grid_text, in_1_across, old_shelf_text, type_in_1_across }

with test_tabs

data Pair { tabs: List<BrowserTab>, agreed: Map<Text, Text> = Map() }

// An earlier page has saved Gentle 1 to `count`, oldest first, with a 9 in every square.
fn open_pair(seeds: [Int], count: Int) -> Pair {
  text = old_shelf_text(List.filled_by(count, at => grid_text(at + 1, "gentle", "9".repeat(25))))
  var pair = Pair { tabs: [open_blank_tab(browser: "first"), open_blank_tab(browser: "second")] }
  pair.tabs[0].store(:local, "raffles", text)
  for at, seed in seeds {
    pair.catch_up()
    visit_raffle(pair.tabs[at], seed, :gentle)
  }

  pair.catch_up()
  pair
}

// Where both have written one key, the other tab's write reached the browser after `early`'s.
fn Pair.catch_up(edit self, early: Int = 0) {
  var writes = Map<Text, Text?>()
  for tab in [@tabs[early], @tabs[1 - early]] {
    stored = all_stored(tab)
    for key in stored.keys() + @agreed.keys() {
      if stored.get(key) != @agreed.get(key) { writes[key] = copy stored.get(key) }
    }
  }

  for tab in @tabs {
    for key, text in writes {
      if tab.stored(:local, key) != text { tab.store(:local, key, text) }
    }
  }

  @agreed = all_stored(@tabs[0])
  wait(1s)
}

// The first square of 1 Across stands for the whole grid.
fn digit(tab: BrowserTab) -> Int { in_1_across(tab).first_bytes(1).to_int() else 0 }

fn saved_digit(tab: BrowserTab, seed: Int) -> Int {
  visit_raffle(tab, seed, :gentle)
  digit(tab)
}

// Each tab goes between two raffles of its own. The model is the digit that each should have.
test "however far tabs fall behind, neither changes the other's grids or ends its Undo" {
  set_time_limit(120s)
  var rng = random.new(each(1..=6))
  raffles = [[1, 3], [2, 4]]
  var playing = [1, 2], digits = [0, 9, 9, 0, 0], can_undo = [false, false]
  var pair = open_pair(playing, 2)
  for _ in 0..20 {
    who = rng.below(2)
    (tab, seed) = (pair.tabs[who], playing[who])
    match rng.below(6) {
      0 => pair.catch_up(early: who)
      1 => {
        playing[who] = raffles[who].sum() - seed
        can_undo[who] = false
        go_to(tab, playing[who])
      }
      2 if digits[seed] > 0 => {
        digits[seed] = 0
        can_undo[who] = true
        tab.click("Clear")
      }
      else => {
        digits[seed] = digits[seed] % 9 + 1
        can_undo[who] = true
        type_in_1_across(tab, "{digits[seed]}")
      }
    }

    for at, it in pair.tabs {
      expect digit(it) == digits[playing[at]] and it.is_enabled("Undo") == can_undo[at]
    }
  }

  pair.catch_up()
  for seed in 1..=4 { expect saved_digit(pair.tabs[0], seed) == digits[seed] }
}

test "a 101st grid costs just the one that's really the oldest, whatever its tab hadn't heard" {
  set_time_limit(120s)
  (seed, change, oldest_three): (Int, Text, List<Int>) = each(
    (1, "5", [5, 0, 9]),  // The oldest becomes the newest.
    (2, "5", [0, 5, 9]),
    (3, "Clear", [9, 9, 0]),  // There are never more than 100.
    (102, "5", [0, 0, 9]),    // There's a 102nd.
  )
  var pair = open_pair([seed, 101], 100)
  (free, busy) = (pair.tabs[0], pair.tabs[1])
  if change == "Clear" { free.click(change) } else { type_in_1_across(free, change) }
  shown = digit(free)
  wait(1s)
  for key in ["6", "7"] { type_in_1_across(busy, key) }
  pair.catch_up(early: each(0, 1))
  expect digit(free) == shown and free.is_enabled("Undo")
  expect [1, 2, 3].map(it => saved_digit(free, it)) == oldest_three
  expect saved_digit(free, seed) == shown and saved_digit(free, 101) == 7
}

test "when two tabs change one raffle at the same moment, both end up showing the saved grid" {
  set_time_limit(120s)
  var pair = open_pair([1, 1], 1)
  type_in_1_across(pair.tabs[0], "4")
  change = each("5", "Clear")
  wait(each(0s, 1s))
  if change == "Clear" {
    pair.tabs[1].click(change)
  } else {
    type_in_1_across(pair.tabs[1], change)
  }

  pair.catch_up(early: each(0, 1))
  shown = digit(pair.tabs[0])
  expect shown == 4 or shown == (change.to_int() else 0)
  expect digit(pair.tabs[1]) == shown and pair.tabs.all(tab => saved_digit(tab, 1) == shown)
}

test "a grid that couldn't be saved doesn't replace a later one that its tab hadn't heard of" {
  set_time_limit(120s)
  var pair = open_pair([1, 1], 1)
  (free, busy) = (pair.tabs[0], pair.tabs[1])
  busy.set_storage_full(true)
  type_in_1_across(busy, "4")
  go_to(busy, 2)
  busy.set_storage_full(false)
  type_in_1_across(free, "5")
  wait(1s)
  type_in_1_across(busy, "6")
  pair.catch_up()
  expect digit(free) == 5 and free.is_enabled("Undo")
  expect saved_digit(free, 1) == 5 and saved_digit(free, 2) == 6
}
