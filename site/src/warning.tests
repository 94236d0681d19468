import random
import test_tabs { BrowserTab, css, wait }
import ./playing { drawn_digits, not_saved, open_raffle }

with test_tabs

fn warnings(tab: BrowserTab) -> Int { tab.screen().split_text(not_saved).list().size - 1 }

test "a warning that's dismissed stays away in that raffle, and is back in the next" {
  tab = open_raffle(seed: 5)
  tab.set_storage_full(true)
  tab.press("1")
  tab.click("Dismiss")
  expect tab.is_focused(css(".square.cursor"))
  tab.press("2")
  expect warnings(tab) == 0
  tab.click("Tricky")
  wait(1s)
  tab.press("3")
  expect warnings(tab) == 1
  tab.set_storage_full(false)
  tab.press("4")
  expect warnings(tab) == 0
  tab.reload()
  wait(1s)
  expect tab.texts(css(".digit")) == ["3", "4"]
}

// The model is each raffle's grid as it's shown and as it's saved. A change back to the saved grid
// has nothing to lose.
test "whatever came before, a change that can't be saved has one warning unless it's dismissed" {
  set_time_limit(120s)
  var rng = random.new(each(1..=6))
  tab = open_raffle(seed: 5)
  var shown = Map<Text, Text>(), saved = Map<Text, Text>(), is_full = true, was_dismissed = false
  tab.set_storage_full(is_full)
  for _ in 0..30 {
    match rng.below(8) {
      0 => {
        is_full = not is_full
        tab.set_storage_full(is_full)
      }
      1 | 2 => {
        is_steady = tab.address().ends_with("steady")
        if is_steady {
          tab.click("Gentle")
        } else if rng.below(2) == 0 {
          tab.back()
        } else {
          tab.click("Steady")
        }

        wait(1s)
        was_dismissed = false
        if not is_full { saved = copy shown }
      }
      3 | 4 => if warnings(tab) > 0 {
        tab.click("Dismiss")
        was_dismissed = true
      }
      else => {
        was_saved = saved.get(tab.address()) else drawn_digits(tab)
        saved[tab.address()] = was_saved
        change = ["Write 7", "Undo", "Redo", "Clear"][rng.below(4)]
        tab.click(if tab.is_enabled(change) { change } else { "Write 8" })
        shown[tab.address()] = drawn_digits(tab)
        if not is_full {
          saved = copy shown
          was_dismissed = false
          expect warnings(tab) == 0
        } else if drawn_digits(tab) != was_saved and not was_dismissed {
          expect warnings(tab) == 1
        }
      }
    }

    expect warnings(tab) <= 1
  }
}

test "a save that works ends a dismissal too" {
  tab = open_raffle(seed: 5)
  tab.set_storage_full(true)
  tab.press("1")
  tab.press_in("Dismiss", "enter")
  tab.set_storage_full(false)
  tab.press("2")
  tab.set_storage_full(true)
  tab.press("3")
  expect warnings(tab) == 1
}
