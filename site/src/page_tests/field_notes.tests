// The notebook, its backward effects, and the count of possible webs.
import test_tabs { css, open_tab }
import ../rules/square { Square }
import ../rules/study { Study }
import ./helpers { draw, open_study, pass_night, run_three_nights }

with test_tabs

test "the notebook lists each cage, once its night is over" {
  tab = open_tab("/")
  expect tab.count(css(".notes tbody tr")) == 0
  pass_night(tab)
  tab.click("Set up night 2")
  tab.click("Let ants into cage C")
  tab.click("Let mice into cage C")
  tab.click("Less bread in cage C")
  expect tab.texts(css(".notes .tag")) == ["1A", "1B", "1C"]

  pass_night(tab)
  expect tab.texts(css(".notes .tag")) == ["1A", "1B", "1C", "2A", "2B", "2C"]
  expect tab.texts(css(".count[data-food=bread] b")) == ["3", "4", "6", "3", "4", "4"]
  expect tab.texts(css(".count[data-food=apple] b")) == ["1", "2", "6", "1", "2", "5"]
  expect tab.texts(css(".count[data-food=bread]"))[5] == "4 of 5"
  expect tab.count(css(".notes [aria-label='Open to the ants']")) == 1
}

test "the notebook checks the web as it's drawn" {
  tab = open_tab("/")
  pass_night(tab)
  expect tab.texts(css(".fit")) == ["Doesn't fit", "Doesn't fit", "Doesn't fit"]
  draw(tab, "mice", "cheese")
  expect tab.texts(css(".fit")) == ["Doesn't fit", "Doesn't fit", "Fits"]
  expect tab.texts(css(".count[data-food=cheese] small")) == ["yours: 4"]
}

test "a backward effect is pointed out at the dawn that shows it, and kept in the notebook" {
  tab = open_tab("/")
  pass_night(tab)
  note = "Backward! Shutting out the cats left less cheese, not more: 2 in cage 1B, against 4 in cage 1A."
  expect tab.texts(css(".strip p")) == ["{note} Who was freed to feast?"]
  tab.click("Set up night 2")
  pass_night(tab)
  expect not tab.has_text(css(".strip p"), "Backward!")
  expect tab.texts(css(".surprise")) == [note]
}

test "the foods that the same two cages show running backward share one note" {
  tab = open_study(Study(Square { place: :city, number: 14 }))
  pass_night(tab)
  note = "Backward! Shutting out the cats left less bread, cheese, fish and apple: 4, 4, 0 and 0 in cage 1B, against 6, 6, 2 and 2 in cage 1A."
  expect tab.texts(css(".surprise")) == [note]
  expect tab.texts(css(".strip p")) == ["{note} Who was freed to feast?"]
}

test "a cage that repeats an earlier one says so" {
  tab = open_tab("/")
  pass_night(tab)
  tab.click("Set up night 2")
  tab.click("Let cats into cage A")
  tab.click("Less fish in cage B")
  expect tab.texts(css(".cage-card small")) == [
    "Same as cage 1B, so nothing new",
    "23 of 24 scraps set out",
    "Same as cage 1C, so nothing new",
  ]
}

test "the possible webs dwindle to one" {
  set_time_limit(120s)
  tab = open_tab("/")
  expect tab.texts(css(".progress dd")) == ["915,502,500"]  // census.tests works this out.
  run_three_nights(tab)
  draw(tab, "mice", "cheese")
  expect tab.texts(css(".progress dd")) == ["1", "2 of 9"]
  tab.click("Set up night 4")
  expect tab.has_text(css(".strip p"), "allows only one web")
}

test "a row fades the visitors who were shut out, and the rows sort by a count" {
  tab = open_tab("/")
  pass_night(tab)
  expect tab.count(css(".notes .shut-out")) == 5
  expect tab.count(css(".notes tr:nth-child(2) .shut-out:nth-child(2)")) == 1
  tab.click(css(".notes th button", text: "Cheese"))
  expect tab.texts(css(".notes .tag")) == ["1B", "1A", "1C"]
  expect tab.texts(css(".count[data-food=cheese] b")) == ["2", "4", "4"]
}
