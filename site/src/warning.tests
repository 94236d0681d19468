import test_tabs { BrowserTab, css, wait }
import ./playing { not_saved, open_raffle }

with test_tabs

fn warnings(tab: BrowserTab) -> Int { tab.screen().split_text(not_saved).list().size - 1 }

test "a warning that's dismissed stays away in that raffle, and is back in the next" {
  tab = open_raffle(seed: 5)
  tab.set_storage_full(true)
  tab.press("1")
  tab.click("Dismiss")
  tab.press("2")
  expect warnings(tab) == 0
  tab.click("Tricky")
  wait(1s)
  tab.press("3")
  expect warnings(tab) == 1
  tab.set_storage_full(false)
  tab.press("4")
  expect warnings(tab) == 0
  tab.reload()
  wait(1s)
  expect tab.texts(css(".digit")) == ["3", "4"]
}
