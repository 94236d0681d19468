import test_tabs { BrowserTab, css, open_tab, wait }
import ./playing { square }

with test_tabs

fn described(tab: BrowserTab, target: Str) -> Text? { tab.attribute(target, "aria-description") }

fn press_at(tab: BrowserTab, target: Str, keys: [Str]) {
  tab.click(target)
  for key in keys { tab.press(key) }
}

test "a square's description has its maybes, and says once a hint has crossed it out" {
  tab = open_tab("/?seed=3&grade=tricky")
  wait(1s)
  (right, wrong, noted) = (square(2, 5), square(2, 1), square(4, 4))
  for key in ["8", "1"] { tab.press(key) }
  press_at(tab, wrong, ["9"])
  press_at(tab, noted, ["m", "2", "1", "m"])
  expect described(tab, wrong) == "9" and described(tab, noted) == "maybe 1, 2"
  expect described(tab, square(1, 2)) == "empty"
  for button in ["Hint", "Give me a hint"] { tab.click(button) }
  expect described(tab, wrong) == "9, crossed out" and described(tab, right) == "8"
  press_at(tab, wrong, ["5"])
  press_at(tab, noted, ["1"])
  expect described(tab, wrong) == "5" and described(tab, noted) == "1"
  tab.click("Rub out")
  expect described(tab, noted) == "maybe 1, 2"
}
