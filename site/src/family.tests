import test_tabs { css }
import ./playing { open_raffle, write }

with test_tabs

test "each relative holds up their own ticket, and their face says how it stands" {
  tab = open_raffle()
  expect tab.texts(css(".family .name")) == [
    "Biscuit", "Uncle", "Mum", "Grandma", "Dad", "Ada", "Ivy", "Cousin Sam", "Cousin Jo", "Baby Bo",
  ]
  write(tab, "Grandma", "27")
  write(tab, "Baby Bo", "55")
  expect tab.texts(css(".family .serial")).join(" ") == "··5 ··· ··2 27 ··· ··· ··· ··· ···· 55"
  expect tab.texts(css(".figure:has(.glad) .name")) == ["Grandma"]
  expect tab.texts(css(".figure:has(.worried) .name")) == ["Baby Bo"]
  expect tab.texts(css(".figure.chosen .name")) == ["Baby Bo"]
}
