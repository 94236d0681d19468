import test_tabs { css }
import ./playing { drawn_digits, empty, open_raffle, write_the_answer }
import ./storing { all_stored }

with test_tabs

test "the help opens by its button or its key, and keys in it don't write in the grid" {
  tab = open_raffle()
  if each(true, false) { tab.click("How to play") } else { tab.press("?") }
  expect tab.texts(css("dialog li")) == [
    "Gentle: one ticket at a time",
    "Steady: two tickets together",
    "Tricky: three tickets together",
    "Fiendish: four tickets together",
  ]
  tab.press("5")
  tab.click("Back to the raffle")
  expect tab.count(css("dialog")) == 0 and drawn_digits(tab) == empty
}

test "the shortcuts do what the help says" {
  tab = open_raffle()
  tab.press("2")
  tab.press("ctrl+z")
  expect drawn_digits(tab) == empty
  tab.press("ctrl+shift+z")
  tab.press("m")
  tab.press("7")
  expect tab.texts(css(".digit")) == ["2"] and tab.texts(css(".maybe")) == ["7"]
}

test "its key opens the help in the middle of the explanation" {
  tab = open_raffle()
  tab.click("Explanation")
  tab.click("Walk me through it")
  tab.press("?")
  expect tab.is_visible("Back to the raffle")
}

test "on any screen the help's key works, and Undo's does just where the player's grid is in use" {
  tab = open_raffle()
  write_the_answer(tab)
  (buttons, has_grid): (List<Text>, Bool) = each(
    ([], true),
    (["Undo"], true),
    (["Explanation"], true),
    (["Explanation", "Walk me through it"], false),
    (["New raffle"], false),
  )

  for button in buttons { tab.click(button) }
  saved = all_stored(tab)
  tab.press("ctrl+z")
  expect (all_stored(tab) != saved) == has_grid
  tab.press("?")
  expect tab.is_visible("Back to the raffle")
}

test "the help explains each control for strikes and maybes" {
  tab = open_raffle()
  tab.click("How to play")
  expect tab.has_text(
    css("dialog"),
    each("“Strike out”", "“Bring them all back”", "“Keep only these”", "“Use my maybes”"),
  )
}
