// A tab that's frozen in the background misses what other tabs save, and so shows an old study.
import json
import test_tabs { BrowserTab, css, open_tab }
import ../rules/study { Study }
import ./helpers {
  box, draw, open_study, pass_night, piles, present, stars_for_exact_web, start_square,
}
import ./studies { first_dawn, first_dusk, first_night, second_dusk, study_after, village }

with test_tabs

fn save_unheard(tab: BrowserTab, newer: Study) {
  tab.store(:local, "study", json.encode(newer), is_heard: false)
}

test "a yes to presenting one study doesn't end another" {
  tab = open_study(first_dawn)
  save_unheard(tab, study_after([first_night], square: village(344)))
  tab.click("Present my web")
  tab.click("Present it")
  expect tab.texts(css("hgroup p, #web-title")) == ["Village green no. 344", "Your food web"]
}

type Move =
  | door
  | pile
  | nightfall
  | evening
  | link
  | mark
  | hint
  | suggestion
  | presenting
  | new_square

fn make(tab: BrowserTab, move: Move) {
  match move {
    :door => tab.click("Let ants into cage C")
    :pile => tab.click("Less fish in cage B")
    :nightfall => pass_night(tab)
    :evening => tab.click("Set up night 2")
    :link => draw(tab, "cats", "fish")
    :mark => tab.click(box("the cats take fish"))
    :hint => tab.click("Hint")
    :suggestion => tab.click("Suggest cages")
    :presenting => present(tab)
    :new_square => start_square(tab)
  }
}

test "no move changes a study that the player hasn't seen, and she's shown it instead" {
  set_time_limit(120s)
  move = each(Move.all)
  shown = if move == :evening { first_dawn } else { second_dusk }
  var newer = study_after(shown.nights, phase: shown.phase, square: village(each(216, 344)))
  newer.toggle_link(:takes(:cats, :fish))
  tab = open_study(shown)
  save_unheard(tab, newer)
  make(tab, move)
  expect tab.stored(:local, "study") == json.encode(newer)
  expect tab.texts(css("hgroup p")) == [newer.square.title()] and tab.count(css(".arrow")) == 1
  expect tab.has_text(css(".toast"), "the study had changed in another tab")
  expect tab.has_text(css(".caption"), "Drag from a visitor") and tab.count(css(".answer p")) == 0
  expect tab.is_disabled("Undo")
}

test "a tab that missed another's move doesn't undo over it, and is left with nothing to undo" {
  set_time_limit(120s)
  tab = open_study(first_dawn)
  draw(tab, "cats", "fish")
  draw(tab, "ants", "apple")
  var newer = first_dawn
  newer.toggle_link(:takes(:mice, :cheese))
  save_unheard(tab, newer)
  if each(true, false) { tab.click("Undo") } else { draw(tab, "cats", "mice") }
  expect tab.stored(:local, "study") == json.encode(newer) and tab.is_disabled("Undo")
  expect tab.count(css(".toast")) == 1 and tab.has_text(css(".toast"), "in another tab")
}

test "a tab that missed another's hint doesn't save over it" {
  tab = open_study(first_dawn)
  var helped = first_dawn
  helped.take_hint()
  save_unheard(tab, helped)
  draw(tab, "cats", "fish")
  expect stars_for_exact_web(tab) == 2
}

test "a hint doesn't carry over to a fresh study that has the same notebook" {
  tab = open_study(first_dawn)
  tab.click("Hint")
  expect tab.count(css(".answer p")) == 1
  tab.store(:local, "study", json.encode(first_dawn))
  expect tab.count(css(".answer p")) == 0
}

test "a missed save of the very study that's shown stops neither a move nor its undo" {
  tab = open_tab("/")
  save_unheard(tab, first_dusk)
  tab.click("Less bread in cage A")
  expect piles(tab, "a")[0] == "5" and tab.count(css(".toast")) == 0
  tab.click("Undo")
  expect piles(tab, "a")[0] == "6"
}

test "a move that's refused takes down an undo's message" {
  tab = open_tab("/")
  for _ in 0..2 { tab.click("Less bread in cage A") }
  tab.click("Undo")
  save_unheard(tab, second_dusk)
  tab.click(each("Undo", "Less bread in cage A"))
  expect tab.count(css(".toast")) == 1 and tab.has_text(css(".toast"), "in another tab")
}
