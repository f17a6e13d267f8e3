// Setting the cages, letting night fall, and counting at dawn.
import test_tabs { css, open_tab, wait }
import ./helpers { Press, pass_night, press_by }

with test_tabs

test "a door opens and shuts in its own cage alone" {
  tab = open_tab("/")
  expect tab.count(css("[data-spot=c] .door.open")) == 1
  tab.click("Let ants into cage C")
  tab.click("Let cats into cage C")
  tab.click("Let mice into cage C")
  expect tab.texts(css("[data-spot=c] [aria-pressed=true]")) == ["Cats", "Ants"]
  expect tab.count(css("[data-spot=c] .door.open")) == 2
  expect tab.count(css("[data-spot=b] .door.open")) == 4
}

test "each door has its visitor's sign, at dusk, at dawn and in a replay" {
  tab = open_tab("/")
  for step in 0..3 {
    if step == 1 { pass_night(tab) }
    if step == 2 { tab.click("Act it out") }
    for name in ["sweeper", "cats", "pigeons", "mice", "ants"] {
      expect tab.count(css(".door.from-{name} .sign")) == 3
      expect tab.count(css("[data-spot=b] .door.open.from-{name}")) == Int(name != "cats")
    }
  }
}

test "a full tray takes more of one food only once it has less of another" {
  tab = open_tab("/")
  expect tab.is_disabled("More fish in cage B")
  for _ in 0..6 { tab.click("Less bread in cage B") }
  expect tab.is_disabled("Less bread in cage B")
  tab.click("Less apple in cage B")
  for _ in 0..6 { tab.click("More fish in cage B") }
  expect tab.is_disabled("More fish in cage B") and not tab.is_disabled("More cheese in cage B")

  tab.reload()
  expect tab.texts(css("[data-spot=b] .pile b")) == ["0", "6", "12", "5"]
  expect tab.count(css("[data-spot=b] .scrap[data-food=fish]")) == 12
  expect tab.texts(css("[data-spot=b] small")) == ["23 of 24 scraps set out"]
}

// These counts were worked out by hand from `true_web`, in studies.tests.
test "dawn shows what is left in each cage" {
  tab = open_tab("/")
  pass_night(tab)
  expect tab.is_visible("Dawn after night 1")
  expect tab.texts(css("[data-spot=a] .counts b")) == ["3", "4", "0", "1"]
  expect tab.texts(css("[data-spot=b] .counts b")) == ["4", "2", "2", "2"]
  expect tab.texts(css("[data-spot=c] .counts b")) == ["6", "4", "6", "6"]
  expect tab.count(css("[data-spot=a] .scrap[data-food=bread]")) == 3
  expect tab.count(css("[data-spot=a] .scrap")) == 8
    and tab.count(css("[data-spot=a] .trace")) == 16

  tab.click("Set up night 2")
  tab.click("Less cheese in cage C")
  pass_night(tab)
  expect tab.texts(css("[data-spot=c] .counts b")) == ["6", "3", "6", "6"]
  expect tab.texts(css("[data-spot=c] .counts small"))[1] == "left of 5"
}

test "the strip says what to do at each dusk, in the dark and at dawn" {
  (tab, strip) = (open_tab("/"), css(".strip p"))
  expect tab.texts(strip) == [
    "The market has closed. Who comes for the scraps? Choose who may enter each cage, or try these three as they stand.",
  ]
  tab.click("Let night fall")
  expect tab.texts(strip) == ["Something is rustling out there…"]
  wait(3s)
  tab.click("Set up night 2")
  expect tab.texts(strip) == [
    "Change the doors and the piles. A visitor alone shows what it takes, and company shows who scares it.",
  ]
  pass_night(tab)
  expect tab.texts(strip) == ["Count the leftovers, and draw what they tell you in your web."]
}

test "there are five nights, and an impatient click spends none of them" {
  tab = open_tab("/")
  for night in 1..=4 {
    expect tab.is_visible("Night {night} of 5")
    tab.double_click("Let night fall")
    wait(9s)
    tab.double_click("Set up night {night + 1}")
    wait(9s)
  }

  pass_night(tab)
  expect tab.is_visible("That was the last night. Finish your web, and present it.")
  expect tab.count(css(".strip button")) == 0
}

test "a double tap that sets up a night doesn't spend it" {
  tab = open_tab("/")
  pass_night(tab)
  tab.tap("Set up night 2")
  wait(150ms)
  tab.tap(css(".strip button"))
  wait(9s)
  expect tab.texts(css(".sky h2")) == ["Night 2 of 5"]
}

test "a run of quick presses moves the study on by one step, even if it outlasts the dark" {
  set_time_limit(120s)
  tab = open_tab("/")
  (lamp, press) = (css(".strip button"), each(Press.double_click, :tap, :enter, :space))
  for heading in ["Dawn after night 1", "Night 2 of 5"] {
    for _ in 0..10 {
      press_by(tab, press, lamp)
      wait(400ms)
    }

    wait(3s)
    expect tab.texts(css(".sky h2")) == [heading]
  }
}

test "a reload in the dark spends no night" {
  tab = open_tab("/")
  tab.click("Let night fall")
  wait(1s)
  tab.reload()
  wait(9s)
  expect tab.is_visible("Night 1 of 5")
}

test "a night that falls in two tabs at once is spent once" {
  (tab, other) = (open_tab("/"), open_tab("/"))
  tab.click("Let night fall")
  wait(2s)
  other.click("Let night fall")
  wait(1s)
  tab.click("Set up night 2")
  wait(9s)
  expect tab.is_visible("Night 2 of 5") and other.is_visible("Night 2 of 5")
}
