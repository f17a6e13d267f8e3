import test_tabs { css, open_tab }

with test_tabs

test "a door opens and shuts in its own cage alone" {
  tab = open_tab("/")
  expect tab.count(css("[data-spot=c] .door.open")) == 1
  tab.click("Let ants into cage C")
  tab.click("Let cats into cage C")
  tab.click("Let mice into cage C")
  expect tab.texts(css("[data-spot=c] [aria-pressed=true]")) == ["Cats", "Ants"]
  expect tab.count(css("[data-spot=c] .door.open")) == 2
  expect tab.count(css("[data-spot=b] .door.open")) == 4
}

test "a full tray takes more of one food only once it has less of another" {
  tab = open_tab("/")
  expect tab.is_disabled("More fish in cage B")
  for _ in 0..6 { tab.click("Less bread in cage B") }
  expect tab.is_disabled("Less bread in cage B")
  tab.click("Less apple in cage B")
  for _ in 0..6 { tab.click("More fish in cage B") }
  expect tab.is_disabled("More fish in cage B") and not tab.is_disabled("More cheese in cage B")

  tab.reload()
  expect tab.texts(css("[data-spot=b] .pile b")) == ["0", "6", "12", "5"]
  expect tab.count(css("[data-spot=b] .scrap[data-food=fish]")) == 12
  expect tab.texts(css("[data-spot=b] small")) == ["23 of 24 scraps set out"]
}
