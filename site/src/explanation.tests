import test_tabs { BrowserTab, css, wait }
import ./playing { answer, choose, drawn_digits, open_raffle, write }
import ./puzzle { Grade }

with test_tabs

fn open_explanation() -> BrowserTab {
  tab = open_raffle()
  write(tab, "Dad", "999")
  tab.click("Explanation")
  tab
}

test "the grade is explained, and each step is graded, with no digit given away" {
  tab = open_explanation()
  expect tab.texts(css(".summary")) == [
    "This raffle can be worked out in 8 steps, with no guessing. The hardest takes two tickets together, and smaller steps can’t get past it.",
  ]
  piles = List.filled_by(8, at => tab.count(css(".profile button:nth-child({at + 1}) path")))
  expect piles == [2, 1, 1, 2, 1, 1, 1, 1]
  expect tab.count(css(".digit")) == 3
}

test "the steps fill the grid from empty to the answer" {
  tab = open_explanation()
  tab.click("Walk me through it")
  expect drawn_digits(tab) == "...#. .#... ...#. #..2# 54#7#" and tab.is_disabled("Previous")
  expect tab.texts(css(".conclusion")) == ["So Grandma’s is 27 and Baby Bo’s is 54."]
  expect tab.texts(css(".figure.chosen .serial")) == ["27", "54"]
  tab.click("Next")
  expect tab.texts(css(".conclusion")) == ["Whichever it is, Mum’s reads 2_2."]
  expect tab.texts(css(".square.found .digit")) == ["2"]
  tab.click("Step 8, one ticket")
  expect drawn_digits(tab) == answer and tab.is_disabled("Next")
}

test "the player's grid is left as it was, however the walk ends" {
  tab = open_explanation()
  tab.click("Walk me through it")
  tab.press("5")
  tab.press("backspace")
  match each(0..4) {
    0 => tab.click("Back to my grid")
    1 => tab.click("What fits")
    2 => tab.click(css("#square-0"))
    else => choose(tab, "Mum")
  }

  expect drawn_digits(tab) == "999#. .#... ...#. #...# ..#.#"
}

test "another raffle doesn't open in the middle of its explanation" {
  tab = open_explanation()
  tab.click("Step 8, one ticket")
  tab.click("Gentle")
  wait(1s)
  expect tab.count(css(".digit")) == 0 and tab.is_visible("List the numbers that fit")
}

// The cube is 27 or 64, and the products of their digits, 14 and 24, both end in 4.
test "a step with several ways counts them, lists them, and highlights what they share" {
  tab = open_raffle(grade: :tricky)
  for button in each(
    ["Explanation", "Walk me through it"].list(),
    ["Hint", "Give me a hint", "Show me how"].list(),
  ) {
    tab.click(button)
  }

  expect tab.texts(css(".stages strong"))
    == ["That leaves 27 and 64.", "That leaves 2 ways to fill the two."]
  expect tab.texts(css(".ways th")) == ["Grandma", "Ivy"]
  expect tab.texts(css(".ways .serial")) == ["27", "14", "64", "24"]
  expect tab.texts(css(".ways td:nth-child(2) mark")) == ["4", "4"]
    and tab.count(css(".ways mark")) == 2
}

test "each grade says what its hardest step takes, and has a step that's so wide" {
  set_time_limit(120s)
  (grade, width, says) = each(
    (Grade.gentle, 1, "Each looks at just one ticket."),
    (
      Grade.tricky,
      3,
      "The hardest takes three tickets together, and smaller steps can’t get past it.",
    ),
    (
      Grade.fiendish,
      4,
      "The hardest takes four tickets together, and smaller steps can’t get past it.",
    ),
  )

  tab = open_raffle(grade: grade)
  tab.click("Explanation")
  expect tab.texts(css(".summary"))[0].ends_with(says)
  expect tab.count(css(".profile path:nth-child({width})")) > 0
  expect tab.count(css(".profile path:nth-child({width + 1})")) == 0
}

test "a step of three shows the ways after its second ticket, in a hint too, and ends in words" {
  tab = open_raffle(seed: 3, grade: :tricky)
  if each(true, false) {
    for button in ["Explanation", "Step 5, three tickets together"] { tab.click(button) }
  } else {
    tab.click("Hint")
    for _ in 0..4 {
      for button in ["Give me a hint", "Show me how", "Pencil that in"] { tab.click(button) }
    }

    for button in ["Give me a hint", "Show me how"] { tab.click(button) }
  }

  expect tab.texts(css(".stages strong"))[1..]
    == ["That leaves 2 ways to fill the two.", "That leaves 1 way to fill the three."]
  expect tab.texts(css(".stages li:nth-child(2) th")) == ["Grandpa", "Grandma"]
  expect tab.texts(css(".ways .serial")) == ["190", "4096", "191", "8192"]
  expect tab.texts(css(".conclusion"))
    == ["So Grandpa’s is 191, Grandma’s is 8192 and Ada’s is 91."]
}

test "a step of four shows as many ways as it says are left, after its second and third tickets" {
  set_time_limit(120s)
  tab = open_raffle(grade: :fiendish)
  tab.click("Explanation")
  tab.click("Step {tab.texts(css(".profile .width-4"))[0]}, four tickets together")
  for count in [2, 3] {
    stage = ".stages li:nth-child({count})"
    ways = tab.count(css("{stage} tbody tr"))
    expect tab.count(css("{stage} th")) == count
      and tab.count(css("{stage} .serial")) == count * ways
    expect tab.texts(css("{stage} strong"))[0].starts_with("That leaves {ways} ways ")
  }
}
