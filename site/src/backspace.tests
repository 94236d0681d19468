// Compares Backspace with a plain model, whatever the player did before it.
import random
import test_tabs { BrowserTab, css, wait }
import ./playing { drawn_digits, open_raffle, write }

with test_tabs

// What a player can see of the grid and the pencil.
data Sight { digits: List<u8>, maybes: List<Text>, pencil: Int, place: Text }

fn look_at(tab: BrowserTab) -> Sight {
  id = tab.attribute(css(".square.cursor"), "id") else panic("there's no pencil")
  Sight {
    digits: drawn_digits(tab).replace(" ", "").into_bytes(),
    maybes: tab.texts(css(".maybe")),
    pencil: id.replace("square-", "").to_int() else panic("that's no square"),
    place: tab.texts(css(".place"))[0],
  }
}

// Unless a digit was just typed, it's the pencil's square, or the one before if that's empty.
fn usual_target(tab: BrowserTab, sight: Sight) -> Int {
  at = sight.pencil
  if sight.digits[at] != '.' or tab.count(css("#square-{at} .maybe")) > 0 { return at }
  (before, is_at_edge) = if sight.place.ends_with("Across") {
    (at - 1, at % 5 == 0)
  } else {
    (at - 5, at < 5)
  }

  if is_at_edge or sight.digits[before] == '#' { at } else { before }
}

// Types a digit, presses the keys, and checks what Backspace then does.
fn try_backspace_after(tab: BrowserTab, keys: [Str]) {
  var typed_in: Int? = look_at(tab).pencil
  tab.press("7")
  var sight = look_at(tab)
  for key in keys {
    tab.press(key)
    now = look_at(tab)
    if now != sight { typed_in = none }
    sight = now
  }

  target = typed_in else usual_target(tab, sight)
  sight.digits[target] = '.'
  tab.press("backspace")
  after = look_at(tab)
  expect (after.digits, after.pencil, after.place) == (sight.digits, target, sight.place)
}

// Some of the other tickets' squares are filled, and some aren't.
fn open_half_filled() -> BrowserTab {
  tab = open_raffle(seed: 4)
  for (whose, digits) in [("Grandma", "144"), ("Dad", "123"), ("Uncle", "56")] {
    write(tab, whose, digits)
  }

  tab
}

test "on any square, Backspace straight after a digit changes only that square" {
  set_time_limit(120s)
  tab = open_half_filled()
  for _ in 0..each(0..10) { tab.click("Next ticket") }
  for _ in 0..4 {
    try_backspace_after(tab, [])
    tab.press("8")
  }
}

const some_keys: List<Text> = [
  "left", "right", "up", "down", "enter", "delete", "ctrl+z", "ctrl+shift+z", "x",
]

test "it does so until the pencil moves or the grid changes, even if they're put back" {
  set_time_limit(120s)
  tab = open_half_filled()
  write(tab, "Aunt Flo", "1")
  var rng = random.new(each(1..=6))
  for _ in 0..5 {
    keys = List.filled_by(rng.below(4), _ => rng.below(some_keys.size))
    try_backspace_after(tab, keys.map(at => some_keys[at][..]))
  }
}

test "so it goes for these, with a crossing digit under the pencil" {
  set_time_limit(120s)
  tab = open_half_filled()
  write(tab, "Aunt Flo", "1")
  keys = each("left right", "ctrl+z ctrl+shift+z", "space space", "m", "m 3", "delete ctrl+z")
  try_backspace_after(tab, keys.split(' ').list())
}

test "an arrow that has nowhere to go doesn't count as moving the pencil" {
  tab = open_half_filled()
  write(tab, "Aunt Flo", "1")
  try_backspace_after(tab, ["up"])
}

test "another tab's digit in this raffle counts as a change to the grid" {
  first = open_half_filled()
  write(first, "Aunt Flo", "19")
  write(open_raffle(seed: 4), "Baby Bo", "2")
  wait(1s)
  first.press("backspace")
  expect drawn_digits(first).starts_with("#19..")
}
