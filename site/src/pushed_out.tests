// A grid that's on the screen, but is no longer one of the saved hundred.
import test_tabs { BrowserTab, css, wait }
import ./archive { Record }
import ./pad { Pad }
import ./playing { choose, counts_left, note, open_raffle, open_to_strike, serial, strike, write }
import ./raffle { Choice }

with test_tabs

// It has digits, a maybe, a strike, and something both to undo and to redo.
fn open_worked_grid() -> BrowserTab {
  tab = open_to_strike()
  write(tab, "Grandma", "8192")
  note(tab, "Ivy", "1")
  strike(tab, [29, 59])
  tab.click("Undo")
  tab
}

// Saves Gentle 1 to 99 directly, and Gentle 100 from the tab that it gives.
fn write_100_more(first: BrowserTab) -> BrowserTab {
  wait(1s)
  var pad = Pad.blank(25)
  for square in 0..25 { pad.write(square, 9) }
  for seed in 1..=99 {
    record = Record { choice: Choice { seed, grade: :gentle }, pad, stamp: Clock.now().ms() + seed }
    first.store(:local, record.key(), record.text(), is_heard: false)
  }

  tab = open_raffle(seed: 100, grade: :gentle)
  tab.press("1")
  wait(1s)
  tab
}

test "whatever another tab does short of changing its raffle, all that's on the screen stays" {
  set_time_limit(120s)
  first = open_worked_grid()
  before = first.screen()
  other = write_100_more(first)
  match each(0..5) {
    0 => other.click("Undo")
    1 => other.reload()
    2 => other.click("Clear")
    3 => open_raffle(seed: 101, grade: :gentle).press("1")
    else => open_raffle(seed: 3, grade: :tricky).press("backspace")
  }

  wait(1s)
  expect first.screen() == before
  expect open_raffle(seed: 3, grade: :tricky).is_disabled("Clear")
}

test "its next change of any kind saves all of it again, as the newest" {
  set_time_limit(120s)
  first = open_worked_grid()
  write_100_more(first).reload()
  wait(1s)
  first.click(each("Write 1", "Undo", "Redo", "Strike out 79"))
  again = open_raffle(seed: 3, grade: :tricky)
  expect serial(again, 8) == "8192" and counts_left(again) == counts_left(first)
  expect again.texts(css(".digit, .maybe")) == first.texts(css(".digit, .maybe"))
  expect open_raffle(seed: 1, grade: :gentle).is_disabled("Clear")
  expect open_raffle(seed: 2, grade: :gentle).is_enabled("Clear")
}

test "Clear empties a raffle in both tabs, whether or not it had been pushed out" {
  set_time_limit(120s)
  (first, second) = (open_worked_grid(), open_raffle(seed: 3, grade: :tricky))
  if each(false, true) { write_100_more(first).reload() }
  wait(1s)
  expect serial(second, 8) == "8192"
  second.click("Clear")
  wait(1s)
  expect first.is_disabled("Clear") and second.is_disabled("Clear")
  for tab in [first, second] { tab.reload() }
  wait(1s)
  expect first.is_disabled("Clear") and second.is_disabled("Clear")
}

test "an earlier save of its raffle that turns up late doesn't take its place" {
  set_time_limit(120s)
  late = open_raffle(seed: 3, grade: :tricky)
  late.set_storage_full(true)
  late.press("5")
  late.click("Gentle")
  wait(1s)
  late.set_storage_full(false)
  first = open_worked_grid()
  before = first.screen()
  write_100_more(first).reload()
  wait(1s)
  late.press("1")
  wait(1s)
  expect first.screen() == before
}
