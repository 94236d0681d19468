import random
import test_tabs { BrowserTab, css }
import ./playing { open_raffle, square }

with test_tabs

fn described(tab: BrowserTab, target: Str) -> Text? { tab.attribute(target, "aria-description") }

fn press_at(tab: BrowserTab, target: Str, keys: [Str]) {
  tab.click(target)
  for key in keys { tab.press(key) }
}

test "a square's description has its maybes, and says once a hint has crossed it out" {
  tab = open_raffle(seed: 3, grade: :tricky)
  (right, wrong, noted) = (square(2, 5), square(2, 1), square(4, 4))
  for key in ["8", "1"] { tab.press(key) }
  press_at(tab, wrong, ["9"])
  press_at(tab, noted, ["m", "2", "1", "m"])
  expect described(tab, wrong) == "9" and described(tab, noted) == "maybe 1, 2"
  expect described(tab, square(1, 2)) == "empty"
  for button in ["Hint", "Give me a hint"] { tab.click(button) }
  expect described(tab, wrong) == "9, crossed out" and described(tab, right) == "8"
  press_at(tab, wrong, ["5"])
  press_at(tab, noted, ["1"])
  expect described(tab, wrong) == "5" and described(tab, noted) == "1"
  tab.click("Rub out")
  expect described(tab, noted) == "maybe 1, 2"
}

// Puts what's drawn in a square into words, from the drawing alone.
fn seen_in(tab: BrowserTab, id: Str) -> Text {
  maybes = tab.texts(css("#{id} .maybe")).sorted()
  words = tab.texts(css("#{id} .digit"))
    + List.filled(tab.count(css("#{id} .cross")), "crossed out")
    + if maybes.is_empty() { [] } else { ["maybe " + maybes.join(", ")] }
  if words.is_empty() { "empty" } else { words.join(", ") }
}

fn expect_descriptions_to_match(tab: BrowserTab, squares: [Int]) {
  for at in squares {
    expect described(tab, css("#square-{at}")) == seen_in(tab, "square-{at}")
  }
}

test "whatever is written, hinted or undone, each description says just what's drawn" {
  set_time_limit(120s)
  var rng = random.new(each(1..=4))
  (tab, squares) = (open_raffle(), [0, 1, 2])
  tab.click("Hint")
  for _ in 0..25 {
    target = css("#square-{squares[rng.below(3)]}")
    digits = List.filled_by(3, _ => "{rng.below(10)}")
    match rng.below(6) {
      0 | 1 => press_at(tab, target, [digits[0]])
      2 => press_at(tab, target, ["m", digits[0], digits[1], digits[2], "m"])
      3 => press_at(tab, target, [["delete", "ctrl+z"][rng.below(2)]])
      else => for button in ["Give me a hint", "Check my digits"] {
        if tab.is_visible(button) { tab.click(button) }
      }
    }

    expect_descriptions_to_match(tab, squares)
  }

  for button in ["Explanation", "Walk me through it"] { tab.click(button) }
  expect_descriptions_to_match(tab, squares + [18, 20])
}
