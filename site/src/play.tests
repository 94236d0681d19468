import test_tabs { BrowserTab, css, wait }
import ./playing { choose, drawn_digits, empty, open_raffle, serial, square, write }

with test_tabs

test "the clues are listed across and then down, and the pencil starts at Grandma's" {
  tab = open_raffle()
  expect tab.texts(css(".ticket .sentence")) == [
    "Dad’s is a multiple of Mum’s 7A",
    "Uncle’s is the sum of Mum’s 7A and Grandma’s 8D",
    "Ivy’s is Mum’s 7A minus Grandma’s 8D",
    "Mum’s is a palindrome",
    "Baby Bo’s is twice Grandma’s 8D",
    "Ada’s is the reverse of her twin Ivy’s 5A",
    "Cousin Jo’s is eight times Ada’s 1D",
    "Cousin Sam’s is the sum of Mum’s 7A and Ada’s 1D",
    "Biscuit’s is a multiple of Grandma’s 8D",
    "Grandma’s is a power of 3",
  ]
  expect tab.texts(css(".ticket .label")).join("") == "1457912368"
  expect tab.texts(css(".square .label")).join("") == "123456789"
  expect tab.attribute(css(".square.cursor"), "aria-label") == square(4, 4)
  expect drawn_digits(tab) == empty
}

test "digits go along the ticket, by keyboard or keypad, and show on the crossing tickets too" {
  tab = open_raffle()
  tab.press("2")
  tab.click("Write 7")
  expect drawn_digits(tab) == "...#. .#... ...#. #..2# ..#7#"
  expect tab.texts(css(".ticket .serial")).join(" ") == "··· ··· ··· ··2 ·· ··· ···· ··· ··· 27"
}

test "a ticket's relatives are shaded" {
  tab = open_raffle()
  choose(tab, "Baby Bo")
  expect tab.count(css(".related")) == 2
    and tab.count(css("#square-18.related, #square-23.related")) == 2
}

test "arrows, Space and Enter move the pencil, and the focus follows it" {
  tab = open_raffle()
  tab.click(square(1, 1))
  expect tab.texts(css(".place")) == ["1 Down"]
  tab.press("space")
  expect tab.texts(css(".place")) == ["1 Across"]
  for _ in 0..3 { tab.press("right") }
  expect tab.is_focused(square(1, 5)) and tab.texts(css(".place")) == ["3 Down"]
  tab.press("enter")
  expect tab.is_focused(square(3, 2)) and tab.texts(css(".place")) == ["6 Down"]
  tab.click("Previous ticket")
  expect tab.texts(css(".place")) == ["3 Down"]
}

test "each broken rule is named, and a true clue is ticked" {
  tab = open_raffle()
  write(tab, "Grandma", "0")
  expect tab.texts(css(".complaint")) == ["No ticket starts with zero."]
  write(tab, "Grandma", "28")
  expect tab.texts(css(".complaint")) == ["These digits make the clue false."]
  expect tab.texts(css(".square.faulty .digit")) == ["2", "8"]
  write(tab, "Grandma", "27")
  expect tab.count(css(".faulty")) == 0 and tab.count(css("[aria-label='This clue is true']")) == 1
  write(tab, "Baby Bo", "27")
  expect tab.texts(css(".complaint")) == ["That’s the same as Grandma’s ticket."]
}

test "Backspace takes back the digits that were just typed, and other keys do nothing" {
  tab = open_raffle()
  write(tab, "Dad", "52")
  tab.press("x")
  tab.press("ctrl+1")
  tab.press("backspace")
  expect drawn_digits(tab).starts_with("5..#.")
  for _ in 0..3 { tab.press("backspace") }
  expect drawn_digits(tab) == empty
}

// In Steady 4, Aunt Flo's is 1 Across, and its third square is the first of Grandma's 2 Down.
fn type_up_to_a_crossing() -> BrowserTab {
  tab = open_raffle(seed: 4)
  write(tab, "Grandma", "144")
  write(tab, "Aunt Flo", "19")
  expect serial(tab, 0) == "191·"
  tab
}

test "Backspace and Rub out take the digit just typed, and not the crossing one after it" {
  tab = type_up_to_a_crossing()
  if each(true, false) { tab.press("backspace") } else { tab.click("Rub out") }
  expect serial(tab, 0) == "1·1·" and serial(tab, 5) == "144"
  tab.press("0")
  expect serial(tab, 0) == "101·"
}

test "once the pencil has been moved, Backspace takes the digit under it" {
  tab = type_up_to_a_crossing()
  choose(tab, "Grandma")
  tab.press("backspace")
  expect serial(tab, 5) == "·44" and serial(tab, 0) == "19··"
}

test "so it does after a click on the square that the pencil was already on" {
  tab = open_raffle(seed: 4)
  write(tab, "Aunt Flo", "1012")
  write(tab, "Aunt Flo", "2")
  tab.click(square(1, 3))
  tab.press("backspace")
  expect serial(tab, 0) == "2·12"
}

test "Backspace goes back along a full ticket from its last digit" {
  tab = open_raffle(seed: 4)
  write(tab, "Aunt Flo", "1012")
  for left in ["101·", "10··", "1···", "····"] {
    tab.press("backspace")
    expect serial(tab, 0) == left
  }
}

test "the opening is marked while it's unfinished, Delete stays put, and Shift+Enter goes back" {
  tab = open_raffle(seed: 3, grade: :tricky)
  marked = css(".ticket:has(mark) strong")
  for key in ["8", "1", "9"] { tab.press(key) }
  expect tab.texts(marked) == ["Grandma’s"] and tab.is_visible("Start here")
  tab.press("2")
  expect not tab.is_visible("Start here")
  tab.click(square(3, 5))
  for _ in 0..2 { tab.press("delete") }
  expect serial(tab, 8) == "8·92" and tab.texts(marked) == ["Grandma’s"]
  expect tab.attribute(css(".square.cursor"), "aria-label") == square(3, 5)
  tab.press("shift+enter")
  expect tab.attribute(css(".square.cursor"), "aria-label") == square(2, 1)
  expect tab.texts(css(".place")) == ["3 Down"]
}

test "maybes stay in their square, and aren't read as digits" {
  tab = open_raffle()
  tab.click("Maybes")
  tab.click("Write 8")
  tab.press("2")
  expect tab.texts(css("#square-18 .maybe")) == ["2", "8"] and drawn_digits(tab) == empty
}

test "clearing the grid can be undone and redone" {
  tab = open_raffle()
  expect tab.is_disabled("Undo") and tab.is_disabled("Clear")
  write(tab, "Dad", "524")
  tab.click("Clear")
  expect drawn_digits(tab) == empty
  tab.click("Undo")
  expect drawn_digits(tab).starts_with("524#.")
  tab.click("Redo")
  expect drawn_digits(tab) == empty
  tab.reload()
  wait(1s)
  expect drawn_digits(tab) == empty
}

test "a square is drawn in its own row and column" {
  tab = open_raffle()
  expect tab.attribute(square(2, 5), "transform") == "translate(240 60)"
  expect tab.attribute(square(5, 1), "transform") == "translate(0 240)"
}
