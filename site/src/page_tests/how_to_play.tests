// The dialog that tells the player the rules.
import test_tabs { css, open_tab }

with test_tabs

test "How to play gives each visitor's hour and helping" {
  tab = open_tab("/")
  tab.click("How to play")
  expect tab.texts(css(".timetable li")) == [
    "9 pm Sweeper takes 4",
    "11 pm Cats takes 3",
    "1 am Pigeons takes 2",
    "3 am Mice takes 2",
    "5 am Ants takes 1",
  ]
  tab.click("Got it")
  expect tab.count(css("dialog")) == 0
}

test "How to play explains the chart, hints, suggestions and their price" {
  tab = open_tab("/")
  tab.click("How to play")
  expect tab.texts(css(".stuck b")) == ["The chart", "Hint", "Suggest cages", "Help has a price."]
  expect tab.has_text(css(".stuck"), "two stars at most")
}

test "How to play tells of Undo and its keys" {
  tab = open_tab("/")
  tab.click("How to play")
  expect tab.has_text(css("dialog"), "Undo, or Ctrl+Z or Cmd+Z, takes back your latest change")
}
