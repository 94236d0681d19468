import test_tabs { BrowserTab, css, open_blank_tab, wait }
import ./playing { open_raffle, serial }

with test_tabs

// A record as the page has always written it, from squares such as "7...".
fn record(seed: Int, grade: Str, squares: Str) -> Text {
  marks = squares.bytes.map(square => if square == '.' {
    `{"maybes":[]}`
  } else {
    `{"digit":` + "{Char(square)}" + `,"maybes":[]}`
  })

  `{"choice":{"seed":`
    + "{seed}"
    + `,"grade":"`
    + grade
    + `"},"pad":{"marks":[`
    + marks.join(",")
    + "]}}"
}

fn shelf_of(records: [Text]) -> Text {
  `{"kept":[` + records.join(",") + `],"last_opened":{"seed":4,"grade":"steady"}}`
}

test "a grid from when Gentle was 4 × 4 is dropped without a word, and the others are kept" {
  tab = open_blank_tab()
  old_gentle = record(19, "gentle", "7...............")
  tab.store(:local, "raffles", shelf_of([
    old_gentle,
    record(4, "steady", "...1....4....4..........."),
  ]))
  tab.visit("/?seed=19&grade=gentle")
  wait(1s)
  expect tab.count(css(".ticket")) == 10 and tab.count(css(".digit")) == 0
  expect not tab.screen().contains("couldn")
  tab.visit("/?seed=4&grade=steady")
  wait(1s)
  expect serial(tab, 5) == "144" and not tab.screen().contains("couldn")
}

const not_saved = "Your changes couldn't be saved on this device."

fn type_in_1_across(tab: BrowserTab, digit: Str) {
  tab.click(css(".ticket strong", text: tab.texts(css(".ticket strong"))[0]))
  tab.press(digit)
}

fn in_1_across(tab: BrowserTab) -> Text { serial(tab, 0).replace("·", "") }

fn saved_in_1_across(seed: Int) -> Text {
  tab = open_raffle(seed: seed)
  digits = in_1_across(tab)
  tab.close()
  digits
}

test "a tab whose save failed saves again once there's room, though another has saved since" {
  first = open_raffle(seed: 5)
  first.set_storage_full(true)
  type_in_1_across(first, "7")
  expect first.is_visible(not_saved)
  first.set_storage_full(false)
  second = open_raffle(seed: 6)
  type_in_1_across(second, "3")
  wait(1s)
  first.press("8")
  expect not first.is_visible(not_saved)
  for tab in [first, second] { tab.reload() }
  wait(1s)
  expect in_1_across(first) == "78" and in_1_across(second) == "3"
}
