import random
import test_tabs { BrowserTab, css, open_blank_tab, wait }
import ./playing { counts_left, go_to, not_saved, open_raffle, serial, visit, visit_raffle, write }
import ./storing { all_stored, grid_text, in_1_across, old_shelf_text, type_in_1_across }

with test_tabs

test "a grid from when Gentle was 4 × 4 is dropped without a word, and the others are kept" {
  tab = open_blank_tab()
  old_gentle = grid_text(19, "gentle", "7...............")
  tab.store(:local, "raffles", old_shelf_text([old_gentle, steady_4_text()]))
  visit_raffle(tab, 19, :gentle)
  expect tab.count(css(".ticket")) == 10 and tab.count(css(".digit")) == 0
  expect not tab.screen().contains("couldn")
  visit_raffle(tab, 4, :steady)
  expect serial(tab, 5) == "144" and not tab.screen().contains("couldn")
}

// It has 144 in 2 Down.
fn steady_4_text() -> Text { grid_text(4, "steady", "...1....4....4...........") }

// It has 8192, a maybe 1 and a struck 29 for Ivy, and `first` in the first square of 1 Across.
fn tricky_3_text(first: Str) -> Text {
  grid_text(3, "tricky", ".{first}.......8....1....9....2", maybes: "..................1")
    .replace("]}}", `],"struck":[[3,"AAAAIA=="]]}}`)
}

fn saved_in_1_across(seed: Int) -> Text {
  tab = open_raffle(seed: seed)
  digits = in_1_across(tab)
  tab.close()
  digits
}

test "a tab whose save failed saves again once there's room, though another has saved since" {
  first = open_raffle(seed: 5)
  first.set_storage_full(true)
  type_in_1_across(first, "7")
  expect first.is_visible(not_saved)
  first.set_storage_full(false)
  second = open_raffle(seed: 6)
  type_in_1_across(second, "3")
  wait(1s)
  first.press("8")
  expect not first.is_visible(not_saved)
  for tab in [first, second] { tab.reload() }
  wait(1s)
  expect in_1_across(first) == "78" and in_1_across(second) == "3"
}

// Each tab goes between two raffles of its own. The model is the digit that each should show.
test "however storage fills and empties, a tab's next change saves all that it has written" {
  set_time_limit(120s)
  var rng = random.new(each(1..=6))
  raffles = [[1, 4], [5, 6]]
  tabs = [open_raffle(seed: 1), open_raffle(seed: 5)]
  var playing = [1, 5], digits = List.filled(7, 0), is_full = false
  for _ in 0..16 {
    who = rng.below(2)
    match rng.below(4) {
      0 => {
        is_full = not is_full
        for tab in tabs { tab.set_storage_full(is_full) }
      }
      1 => {
        playing[who] = raffles[who].sum() - playing[who]
        go_to(tabs[who], playing[who])
      }
      else => {
        digits[playing[who]] = digits[playing[who]] % 9 + 1
        type_in_1_across(tabs[who], "{digits[playing[who]]}")
        expect tabs[who].is_visible(not_saved) == is_full
      }
    }

    wait(1s)
    for at, tab in tabs {
      expect (in_1_across(tab).to_int() else 0) == digits[playing[at]]
    }
  }

  for tab in tabs { tab.set_storage_full(false) }
  for at, tab in tabs {
    digits[playing[at]] = digits[playing[at]] % 9 + 1
    type_in_1_across(tab, "{digits[playing[at]]}")
    expect not tab.is_visible(not_saved)
  }

  for seed in [1, 4, 5, 6] {
    expect (saved_in_1_across(seed).to_int() else 0) == digits[seed]
  }
}

fn fail_to_save_7_in_raffle_5() -> BrowserTab {
  tab = open_raffle(seed: 5)
  tab.set_storage_full(true)
  type_in_1_across(tab, "7")
  tab.set_storage_full(false)
  tab
}

test "digits that couldn't be saved outlast another tab's in the raffle that's being played" {
  first = fail_to_save_7_in_raffle_5()
  type_in_1_across(open_raffle(seed: 5), "3")
  wait(1s)
  first.press("8")
  expect saved_in_1_across(5) == "78"
}

test "but in a raffle that has been left, they give way to what another tab has saved since" {
  first = fail_to_save_7_in_raffle_5()
  first.set_storage_full(true)
  go_to(first, 6)
  first.set_storage_full(false)
  type_in_1_across(open_raffle(seed: 5), "3")
  wait(1s)
  type_in_1_across(first, "8")
  expect saved_in_1_across(5) == "3" and saved_in_1_across(6) == "8"
}

test "they don't give way to another tab that has only saved the same grid again" {
  set_time_limit(120s)
  (first, second) = (open_raffle(seed: 5), open_raffle(seed: 5))
  type_in_1_across(first, "3")
  first.set_storage_full(true)
  first.press("7")
  go_to(first, 6)
  first.set_storage_full(false)
  type_in_1_across(second, "3")
  wait(1s)
  first.press("8")
  wait(1s)
  expect in_1_across(second) == "37" and saved_in_1_across(5) == "37"
}

test "a tab that has no unsaved digits in its raffle still follows another tab after a failure" {
  first = open_raffle(seed: 5)
  first.set_storage_full(true)
  go_to(first, 4)
  first.press("backspace")
  expect first.is_visible(not_saved)
  first.set_storage_full(false)
  write(open_raffle(seed: 4), "Grandma", "144")
  wait(1s)
  expect serial(first, 5) == "144"
}

test "a raffle that was opened while storage was full is the last opened, once it can be saved" {
  tab = open_raffle(seed: 5)
  tab.set_storage_full(true)
  go_to(tab, 6)
  tab.set_storage_full(false)
  tab.press("1")
  visit(tab, "/")
  expect tab.address() == "/?seed=6&grade=steady"
}

const not_read = "Some saved work couldn’t be read."

fn key_of(tab: BrowserTab, seed: Int) -> Text {
  [key] = tab.stored_keys(:local).filter(it => it.starts_with("raffles/steady/{seed}/"))
    else panic("a raffle has one record")
  key
}

test "a damaged record costs only its own raffle, and the page says so once" {
  tab = open_raffle(seed: 4)
  write(tab, "Grandma", "144")
  go_to(tab, 5)
  type_in_1_across(tab, "7")
  damaged = (tab.stored(:local, key_of(tab, 5)) else "").replace("steady", "stedy")
  tab.store(:local, key_of(tab, 5), damaged)
  visit_raffle(tab, 4, :steady)
  expect serial(tab, 5) == "144" and tab.is_visible(not_read)
  tab.reload()
  wait(1s)
  expect serial(tab, 5) == "144" and not tab.is_visible(not_read)
  go_to(tab, 5)
  expect tab.count(css(".digit")) == 0 and not tab.is_visible(not_read)
  expect tab.stored(:local, "raffles.unread") == damaged
}

fn open_with_stored(text: Str, address: Str) -> BrowserTab {
  tab = open_blank_tab()
  tab.store(:local, "raffles", text)
  visit(tab, address)
  tab
}

test "however a record is damaged, those before and after it stay, and so does the last opened" {
  set_time_limit(120s)
  (right, wrong) = each(
    (`"seed":5`, `"seed":0`),
    (`"digit":7`, `"digit":17`),
    (`"pad"`, `"pod"`),
    (`"marks"`, `"narks"`),
    (`{"maybes":[]}]`, `{"maybes":[]},{"maybes":[]}]`),
    (`"steady"`, `"steady`),
    (`]}}`, `]}`),
    (`"pad"`, `}"pad"`),
    (grid_text(5, "steady", ".7......................."), "null"),
  )

  before = steady_4_text()
  after = grid_text(1, "steady", "524......................")
  damaged = grid_text(5, "steady", ".7.......................").replace(right, wrong)
  text = old_shelf_text([before, damaged, after])
  tab = open_with_stored(text, "/")
  expect tab.address() == "/?seed=4&grade=steady" and serial(tab, 5) == "144"
  expect tab.is_visible(not_read)
  expect tab.stored(:local, "raffles") == old_shelf_text([before, after])
  expect tab.stored(:local, "raffles.unread") == text
}

test "the page says so if none of it can be read, and keeps the text aside" {
  text = each("", "not JSON", "[1, 2]", `{"kept":[7]}`, `{"kept":[{"choi`)
  tab = open_with_stored(text, "/?seed=4&grade=steady")
  expect tab.is_visible(not_read) and tab.stored(:local, "raffles.unread") == text
  tab.reload()
  wait(1s)
  expect not tab.is_visible(not_read)
}

test "a second damaged text is kept beside the first, and so is a third" {
  tab = open_with_stored("first", "/?seed=4&grade=steady")
  for text in ["second", "third"] {
    tab.store(:local, "raffles", text)
    tab.reload()
    wait(1s)
  }

  expect tab.stored(:local, "raffles.unread") == "first"
  expect tab.stored(:local, "raffles.unread.2") == "second"
  expect tab.stored(:local, "raffles.unread.3") == "third"
}

test "while storage is too full to mend, it says so just once, and the unread text isn't lost" {
  tab = open_blank_tab()
  text = old_shelf_text(["7", steady_4_text()])
  tab.store(:local, "raffles", text)
  tab.set_storage_full(true)
  visit_raffle(tab, 4, :steady)
  type_in_1_across(tab, "1")
  expect serial(tab, 0) == "1·1·" and tab.screen().split_text(not_read).list().size == 2
  expect tab.stored(:local, "raffles") == text
  tab.set_storage_full(false)
  tab.press("0")
  expect saved_in_1_across(4) == "101" and tab.stored(:local, "raffles.unread") == text
}

test "damage doesn't blank a grid that's being played, and its next change saves it whole" {
  tab = open_raffle(seed: 5)
  type_in_1_across(tab, "7")
  tab.store(:local, each("raffles", key_of(tab, 5)), "not JSON")
  wait(1s)
  tab.press("8")
  expect tab.is_visible(not_read) and saved_in_1_across(5) == "78"
}

test "an earlier page's grids open with their digits, maybes and strikes, even in full storage" {
  set_time_limit(120s)
  tab = open_blank_tab()
  tab.store(:local, "raffles", old_shelf_text([tricky_3_text("."), steady_4_text()]))
  tab.set_storage_full(each(false, true))
  visit(tab, "/")
  expect tab.address() == "/?seed=4&grade=steady" and serial(tab, 5) == "144"
  visit_raffle(tab, 3, :tricky)
  expect serial(tab, 8) == "8192" and tab.texts(css(".maybe")) == ["1"]
  expect counts_left(tab) == "Ivy’s 4 left"
  tab.set_storage_full(false)
  tab.reload()
  wait(1s)
  expect serial(tab, 8) == "8192" and not tab.screen().contains("couldn")
}

// What three changes to an earlier page's grids leave in storage, by its keys without their stamps.
// Browsers hold these very texts, so a page has to go on reading them.
fn texts_of_both_designs() -> List<(Text, Text)> {
  blank = ".".repeat(25)
  [
    ("raffles", old_shelf_text([steady_4_text()])),
    ("raffles.last_opened", `{"seed":154,"grade":"gentle"}`),
    ("raffles/gentle/154/", grid_text(154, "gentle", blank, maybes: "..............5")),
    ("raffles/steady/5/", grid_text(5, "steady", blank)),
    ("raffles/tricky/3/", tricky_3_text("6")),
  ]
}

test "changes beside an earlier page's grids are saved as just these texts" {
  set_time_limit(120s)
  old_text = old_shelf_text([tricky_3_text("."), steady_4_text()])
  tab = open_with_stored(old_text, "/?seed=3&grade=tricky")
  type_in_1_across(tab, "6")
  visit_raffle(tab, 5, :steady)
  tab.press("1")
  tab.click("Clear")
  visit_raffle(tab, 154, :gentle)
  for key in ["m", "5"] { tab.press(key) }
  unstamped = all_stored(tab).map((key, text) => {
    (if key.find_last('/') is some(at) { "{key[..=at]}" } else { "{key}" }, "{text}")
  })

  expect unstamped.sorted() == texts_of_both_designs()
}

const stamp = 1_799_000_000_000

fn store_both_designs() -> BrowserTab {
  tab = open_blank_tab()
  for (key, text) in texts_of_both_designs() {
    tab.store(:local, if key.ends_with("/") { "{key}{stamp}" } else { key }, text)
  }

  tab
}

test "those texts open as they were left, starting with the raffle that was last open" {
  set_time_limit(120s)
  tab = store_both_designs()
  visit(tab, "/")
  expect tab.address() == "/?seed=154&grade=gentle" and tab.texts(css(".digit, .maybe")) == ["5"]
  expect tab.texts(css("#square-14 .maybe")) == ["5"] and not tab.screen().contains("couldn")
  visit_raffle(tab, 3, :tricky)
  expect serial(tab, 8) == "8192" and serial(tab, 0) == "6··"
  expect tab.texts(css("#square-18 .maybe")) == ["1"] and counts_left(tab) == "Ivy’s 4 left"
  visit_raffle(tab, 4, :steady)
  expect serial(tab, 5) == "144"
  visit_raffle(tab, 5, :steady)
  expect tab.is_disabled("Clear") and not tab.screen().contains("couldn")
}

test "a damaged note of the last raffle gives way quietly, and a damaged record is told of once" {
  set_time_limit(120s)
  tab = store_both_designs()
  tab.store(:local, "raffles.last_opened", "nonsense")
  visit(tab, "/")
  expect tab.address() == "/?seed=4&grade=steady" and not tab.screen().contains("couldn")
  tab.store(:local, "raffles/gentle/154/{stamp}", "nonsense")
  visit_raffle(tab, 3, :tricky)
  expect tab.texts(css(".digit")) == ["6", "8", "1", "9", "2"] and tab.is_visible(not_read)
  visit_raffle(tab, 154, :gentle)
  expect tab.is_disabled("Clear") and not tab.screen().contains("couldn")
  expect tab.stored(:local, "raffles.unread") == "nonsense"
}
