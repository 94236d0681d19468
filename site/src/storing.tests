// Helpers for the tests of what's saved.
import test_tabs { BrowserTab, css }
import ./playing { serial }

// A record as earlier pages wrote it, from squares such as "7...".
pub fn record(seed: Int, grade: Str, squares: Str) -> Text {
  marks = squares.bytes.map(square => if square == '.' {
    `{"maybes":[]}`
  } else {
    `{"digit":` + "{Char(square)}" + `,"maybes":[]}`
  })

  `{"choice":{"seed":`
    + "{seed}"
    + `,"grade":"`
    + grade
    + `"},"pad":{"marks":[`
    + marks.join(",")
    + "]}}"
}

pub fn shelf_of(records: [Text]) -> Text {
  `{"kept":[` + records.join(",") + `],"last_opened":{"seed":4,"grade":"steady"}}`
}

pub fn type_in_1_across(tab: BrowserTab, digit: Str) {
  tab.click(css(".ticket strong", text: tab.texts(css(".ticket strong"))[0]))
  tab.press(digit)
}

pub fn in_1_across(tab: BrowserTab) -> Text { serial(tab, 0).replace("·", "") }

pub fn all_stored(tab: BrowserTab) -> Map<Text, Text> {
  Map.of(
    tab.stored_keys(:local),
    key => (copy key, tab.stored(:local, key) else panic("it's listed")),
  )
}
