// What "Suggest cages" sets and says, and what it costs.
import test_tabs { BrowserTab, css, open_tab }
import ../rules/square { Square }
import ../rules/study { Spot }
import ../rules/suggestion { suggest }
import ./helpers {
  open_doors, open_study, paid, pass_night, piles, possible_webs, run_two_nights,
  stars_for_exact_web, start_square,
}
import ./studies { first_night, first_square, second_dusk, study_after }

with test_tabs

const price = "If a suggestion sets the cages, this study earns two stars at most."
const promise = "Whatever these cages show, fewer webs will be possible. You may still change them."

fn admitted(tab: BrowserTab, spot: Str) -> List<Text> {
  tab.texts(css("[data-spot={spot}] [aria-pressed=true]"))
}

test "suggested cages leave fewer webs, and cost a star that a reload doesn't give back" {
  set_time_limit(120s)
  tab = open_study(second_dusk)
  expect tab.is_visible(price) and possible_webs(tab) == "4"
  tab.click("Suggest cages")
  expect tab.is_visible(promise) and not tab.is_visible(price)
  pass_night(tab)
  expect possible_webs(tab) == "1" and not tab.is_visible("Suggest cages")
  tab.reload()
  expect stars_for_exact_web(tab) == 2 and tab.is_visible(paid)
}

test "a suggestion sets all three cages, even at the first dusk, and they can still be changed" {
  set_time_limit(120s)
  tab = open_tab("/")
  tab.click("Let ants into cage C")
  tab.click("Suggest cages")
  night = suggest([]) else panic("there's no suggestion")
  for spot in Spot.all {
    cage = night.cage(spot)
    expect piles(tab, spot.name) == cage.piles.map(it => "{it}")
    expect admitted(tab, spot.name) == cage.open_to.map(it => it.label.text())
  }

  open_doors(tab, "A", [])
  expect tab.count(css("[data-spot=a] .door.open")) == 0
  expect not tab.is_visible(promise) and tab.is_visible(paid)
  tab.click("Let night fall")
  expect tab.is_disabled("Suggest cages")
}

test "suggested cages can have uneven piles, and bring 56 webs down to one" {
  set_time_limit(120s)
  tab = open_tab("/")
  start_square(tab, place: :town, number: 2)
  pass_night(tab)
  expect possible_webs(tab) == "56"
  tab.click("Set up night 2")
  tab.click("Suggest cages")
  expect admitted(tab, "a") == ["Pigeons", "Mice", "Ants"]
  expect admitted(tab, "b") == ["Sweeper", "Mice", "Ants"]
  expect admitted(tab, "c") == ["Cats", "Mice"]
  expect piles(tab, "b") == ["0", "8", "8", "8"]
  for spot in ["a", "c"] { expect piles(tab, spot) == ["6", "6", "6", "6"] }
  pass_night(tab)
  expect possible_webs(tab) == "1"
}

test "with one web left, a suggestion says so, changes nothing and is free" {
  set_time_limit(120s)
  tab = open_tab("/")
  run_two_nights(tab)
  tab.click("Set up night 3")
  before = tab.stored(:local, "study")
  tab.click("Suggest cages")
  expect possible_webs(tab) == "1" and tab.has_text(css(".suggestion"), "Only one web is left")
  expect tab.stored(:local, "study") == before
  expect stars_for_exact_web(tab) == 3 and not tab.is_visible(paid)
}

test "what a suggestion said doesn't show in a new study" {
  tab = open_study(second_dusk)
  tab.click("Suggest cages")
  pass_night(tab)
  tab.click("Set up night 3")
  tab.click("Suggest cages")
  expect tab.has_text(css(".suggestion"), "Only one web is left")
  start_square(tab)
  expect tab.texts(css(".suggestion")) == ["Suggest cages {price}"]
}

test "the button doesn't appear under a finger that has just set up the night" {
  set_time_limit(120s)
  square = each(first_square, Square { place: :city, number: 14 })
  tab = open_study(study_after([first_night], square: square))
  tab.resize(each(360, 700, 1366), 900)
  tab.hover("Set up night 2")
  pressed = tab.bounding_box("Set up night 2")
  tab.click("Set up night 2")
  expect not tab.bounding_box("Suggest cages").overlaps(pressed)
}
