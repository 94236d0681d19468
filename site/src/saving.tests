import test_tabs { css, open_blank_tab, wait }
import ./playing { serial }

with test_tabs

// A record as the page has always written it, from squares such as "7...".
fn record(seed: Int, grade: Str, squares: Str) -> Text {
  marks = squares.bytes.map(square => if square == '.' {
    `{"maybes":[]}`
  } else {
    `{"digit":` + "{Char(square)}" + `,"maybes":[]}`
  })

  `{"choice":{"seed":`
    + "{seed}"
    + `,"grade":"`
    + grade
    + `"},"pad":{"marks":[`
    + marks.join(",")
    + "]}}"
}

fn shelf_of(records: [Text]) -> Text {
  `{"kept":[` + records.join(",") + `],"last_opened":{"seed":4,"grade":"steady"}}`
}

test "a grid from when Gentle was 4 × 4 is dropped without a word, and the others are kept" {
  tab = open_blank_tab()
  old_gentle = record(19, "gentle", "7...............")
  tab.store(:local, "raffles", shelf_of([
    old_gentle,
    record(4, "steady", "...1....4....4..........."),
  ]))
  tab.visit("/?seed=19&grade=gentle")
  wait(1s)
  expect tab.count(css(".ticket")) == 10 and tab.count(css(".digit")) == 0
  expect not tab.screen().contains("couldn")
  tab.visit("/?seed=4&grade=steady")
  wait(1s)
  expect serial(tab, 5) == "144" and not tab.screen().contains("couldn")
}
