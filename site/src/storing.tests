// Helpers for the tests of what's saved.
import test_tabs { BrowserTab, css }
import ./pad { Pad }
import ./playing { serial }
import ./raffle { Choice }

pub fn steady(seed: Int) -> Choice { Choice { seed, grade: :steady } }

// A grid with this digit in its first square, or a blank one for 0.
pub fn pad_with(digit: Int) -> Pad {
  var pad = Pad.blank(25)
  if digit > 0 { pad.write(0, digit) }
  pad
}

// It has every maybe, and every number struck from ten tickets of four digits.
pub fn fullest_pad() -> Pad {
  var pad = Pad.blank(25)
  for square in 0..25 {
    for digit in 0..=9 { pad.toggle_maybe(square, digit) }
    pad.write(square, 9)
  }

  for ticket in 0..10 {
    pad.strikes.value.strike(ticket, List.filled_by(9000, at => 1000 + at))
  }

  pad
}

// One grid as it's saved, from squares such as "7...". Its maybes are drawn in the same way.
pub fn grid_text(seed: Int, grade: Str, squares: Str, maybes: Str = "") -> Text {
  marks = List.filled_by(squares.size, at => {
    digit = if squares[at] == '.' { "" } else { `"digit":` + "{Char(squares[at])}," }
    maybe = if at < maybes.size and maybes[at] != '.' { "{Char(maybes[at])}" } else { "" }
    `{` + digit + `"maybes":[` + maybe + `]}`
  })

  `{"choice":{"seed":`
    + "{seed}"
    + `,"grade":"`
    + grade
    + `"},"pad":{"marks":[`
    + marks.join(",")
    + "]}}"
}

// The one text in which an earlier page saved all its grids.
pub fn old_shelf_text(grids: [Text]) -> Text {
  `{"kept":[` + grids.join(",") + `],"last_opened":{"seed":4,"grade":"steady"}}`
}

pub fn type_in_1_across(tab: BrowserTab, digit: Str) {
  tab.click(css(".ticket strong", text: tab.texts(css(".ticket strong"))[0]))
  tab.press(digit)
}

pub fn in_1_across(tab: BrowserTab) -> Text { serial(tab, 0).replace("·", "") }

pub fn all_stored(tab: BrowserTab) -> Map<Text, Text> {
  Map.of(
    tab.stored_keys(:local),
    key => (copy key, tab.stored(:local, key) else panic("it's listed")),
  )
}
