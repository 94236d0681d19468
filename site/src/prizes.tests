import test_tabs { css, wait }
import ./raffle
import ./playing { answer, drawn_digits, empty, open_raffle, write, write_the_answer }

with test_tabs

test "the last right digit wins, and every relative is called with their own number" {
  tab = open_raffle()
  write_the_answer(tab)
  expect tab.is_visible("Every ticket found!") and tab.count(css(".family .glad")) == 10
  expect tab.texts(css(".prizes .serial")).join(" ") == "27 54 235 262 289 324 524 532 794 4256"
  expect tab.texts(css(".prizes strong")).join(", ")
    == "Grandma, Baby Bo, Ivy, Mum, Uncle, Biscuit, Dad, Ada, Cousin Sam, Cousin Jo"
}

test "a full grid with one wrong digit doesn't win" {
  tab = open_raffle()
  write_the_answer(tab)
  tab.click("Undo")
  tab.press("8")
  expect not drawn_digits(tab).has('.') and not tab.is_visible("Every ticket found!")
  expect tab.count(css(".ticket.faulty")) > 0
}

test "a solved grid survives a stray key and a reload, and can be cleared to play again" {
  tab = open_raffle()
  write_the_answer(tab)
  tab.press("1")
  tab.press("backspace")
  tab.reload()
  wait(1s)
  expect drawn_digits(tab) == answer and tab.is_visible("Every ticket found!")
  tab.click("Clear")
  expect drawn_digits(tab) == empty and tab.is_visible("Write 1")
}

test "a win leads on to a harder raffle" {
  tab = open_raffle()
  write_the_answer(tab)
  tab.click("Try a tricky one")
  wait(1s)
  expect tab.address().ends_with("&grade=tricky") and tab.count(css(".digit")) == 0
}

test "a fiendish win offers another, and nothing harder" {
  set_time_limit(120s)
  tab = open_raffle(grade: :fiendish)
  for (whose, digits) in [
    ("Ivy", "344"), ("Grandma", "34"), ("Ada", "443"), ("Uncle", "378"), ("Dad", "576"),
    ("Mum", "43"), ("Baby Bo", "1462"), ("Pickle", "4386"), ("Aunt Flo", "335"),
    ("Cousin Jo", "77"),
  ] {
    if not tab.is_visible("Every ticket found!") { write(tab, whose, digits) }
  }

  expect tab.texts(css(".congratulations button")) == ["Play another"]
  tab.click("Play another")
  wait(1s)
  expect tab.address().ends_with("&grade=fiendish") and tab.count(css(".digit")) == 0
  expect tab.count(css(".ticket")) == 10
}

test "each relative gets the prize that was drawn for them" {
  tab = open_raffle()
  write_the_answer(tab)
  drawn = raffle.draw_raffle(1, :steady).winners.map(it => "{it.relative.title} wins {it.prize}")
  expect tab.texts(css(".prize")).sorted() == drawn.sorted()
}
