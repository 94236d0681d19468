// Helpers for the page's tests, most of which play raffle 1 at the steady grade. Worked by hand:
//
//     5 2 4 # 7    Across: Dad 524, Uncle 289, Ivy 235, Mum 262, Baby Bo 54
//     3 # 2 8 9    Down: Ada 532, Cousin Jo 4256, Cousin Sam 794, Biscuit 324, Grandma 27
//     2 3 5 # 4
//     # 2 6 2 #
//     5 4 # 7 #
import test_tabs { BrowserTab, css, open_tab, wait }
import ./puzzle { Grade }

pub const answer = "524#7 3#289 235#4 #262# 54#7#"
pub const empty = "...#. .#... ...#. #...# ..#.#"
pub const not_saved = "Your changes couldn't be saved on this device."

fn link_to(seed: Int, grade: Grade) -> Text { "/?seed={seed}&grade={grade.name}" }

pub fn open_raffle(seed: Int = 1, grade: Grade = :steady) -> BrowserTab {
  tab = open_tab(link_to(seed, grade))
  wait(1s)
  tab
}

pub fn visit_raffle(tab: BrowserTab, seed: Int, grade: Grade) { visit(tab, link_to(seed, grade)) }

// Loads the page, and waits for its raffle to be drawn.
pub fn visit(tab: BrowserTab, address: Str) {
  tab.visit(address)
  wait(1s)
}

pub fn go_to(tab: BrowserTab, seed: Int) {
  tab.type("Raffle no.", "{seed}")
  tab.press("enter")
  wait(1s)
}

pub fn square(row: Int, column: Int) -> Text { "Row {row}, column {column}" }

// Reads back the digits that are drawn.
pub fn drawn_digits(tab: BrowserTab) -> Text {
  marks = List.filled_by(25, at => {
    if tab.count(css("#square-{at}")) == 0 {
      "#"
    } else {
      tab.texts(css("#square-{at} .digit")).first() else "."
    }
  })

  marks.chunks(5).map(row => row.join("")).join(" ")
}

// Reads back the digits beside a ticket's clue, as in "19··". The first ticket is 1 Across.
pub fn serial(tab: BrowserTab, ticket: Int) -> Text { tab.texts(css(".ticket .serial"))[ticket] }

pub fn choose(tab: BrowserTab, whose: Str) { tab.click(css(".ticket strong", text: "{whose}’s")) }

pub fn write(tab: BrowserTab, whose: Str, digits: Str) {
  choose(tab, whose)
  for digit in digits.chars { tab.press("{digit}") }
}

pub fn write_the_answer(tab: BrowserTab) {
  for (whose, digits) in [
    ("Dad", "524"), ("Uncle", "289"), ("Ivy", "235"), ("Mum", "262"), ("Baby Bo", "54"),
    ("Ada", "532"), ("Cousin Sam", "794"), ("Grandma", "27"),
  ] {
    write(tab, whose, digits)
  }
}

pub fn open_list(seed: Int = 1, grade: Grade = :steady) -> BrowserTab {
  tab = open_raffle(seed: seed, grade: grade)
  tab.click("List the numbers that fit")
  tab
}

pub fn consider(tab: BrowserTab, names: [Str]) {
  choose(tab, names[0])
  for whose in names[1..] { tab.click("With {whose}’s") }
}

pub fn listed(tab: BrowserTab) -> Text { tab.texts(css(".numbers button")).join(" ") }

pub fn rows(tab: BrowserTab) -> List<Text> {
  tab.texts(css(".ways .serial")).chunks(tab.count(css(".ways th"))).map(row => row.join(" "))
}

// Tricky 3 is the raffle for strikes. Grandma's is 8192, a power of 2. Ivy's is 19, a prime whose
// last digit is Grandma's third.
pub fn open_to_strike() -> BrowserTab {
  tab = open_list(seed: 3, grade: :tricky)
  tab.click("Strike out")
  tab
}

pub fn strike(tab: BrowserTab, numbers: [Int]) {
  for number in numbers { tab.click("Strike out {number}") }
}

// Reads back the numbers that have a line through them.
pub fn struck(tab: BrowserTab) -> Text { tab.texts(css(".numbers s")).join(" ") }

pub fn tally(tab: BrowserTab) -> Text { tab.texts(css(".tally")).join(" ") }

// Reads back the counts beside the clues, as in "Ivy’s 5 left, Grandma’s 2 left".
pub fn counts_left(tab: BrowserTab) -> Text {
  (names, counts) = (tab.texts(css(".ticket:has(.left) strong")), tab.texts(css(".ticket .left")))
  List.filled_by(names.size, at => "{names[at]} {counts[at]}").join(", ")
}

// Notes maybes in a ticket's first square. Pressing one that's there takes it away.
pub fn note(tab: BrowserTab, whose: Str, digits: Str) {
  tab.press("m")
  write(tab, whose, digits)
  tab.press("m")
}

pub fn open_with_maybes() -> BrowserTab {
  tab = open_list(seed: 3, grade: :tricky)
  tab.click("Use my maybes")
  tab
}
