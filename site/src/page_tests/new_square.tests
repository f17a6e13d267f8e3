// The "New square" dialog, its warning, and the fresh study that it starts.
import json
import test_tabs { css, open_tab, wait }
import ../rules/cage { Cage }
import ../rules/square { Place, Square }
import ../rules/study { Study }
import ../words
import ./helpers { arrows, card, draw, number_field, open_study, pass_night, present, start_square }
import ./studies { first_dawn, first_dusk, first_night, second_dusk, study_after, village }

with test_tabs

const warning = "This throws away your unfinished study of Village green no. 216."

test "a new square starts afresh, with a web of its own" {
  tab = open_tab("/")
  pass_night(tab)
  draw(tab, "cats", "fish")
  present(tab)
  tab.click("Try another square")
  expect not tab.is_visible(warning) and tab.value(number_field) != "216"
  tab.type(number_field, "344")
  tab.click("Start")
  expect tab.is_visible("Village green no. 344") and tab.is_visible("Night 1 of 5")
  expect arrows(tab) == [] and tab.count(css(".notes tbody tr")) == 0

  // The mice here eat cheese and apple.
  pass_night(tab)
  expect tab.texts(css("[data-spot=c] .counts b")) == ["6", "4", "6", "4"]
}

// rules/square.tests pins the webs in native code, and the page makes them in JavaScript.
test "the browser makes the same web for a square as the other tests do" {
  set_time_limit(120s)
  square = Square { place: each(Place.all), number: each(1, 999) }
  tab = open_study(study_after([first_night], phase: :presented, square: square))
  expect arrows(tab, ".missed") == square.hidden_web().web.links.map(words.link_on_web)
}

test "the picker refuses a bad number, and warns before it throws a study away" {
  tab = open_tab("/")
  pass_night(tab)
  tab.click("New square")
  expect tab.is_visible(warning)
  for number in ["", "0", "1000", "ten"] {
    tab.type(number_field, "7")
    tab.type(number_field, number)
    expect tab.is_disabled("Start")
  }

  tab.click("Cancel")
  expect tab.is_visible("Dawn after night 1")
}

test "the picker warns before it throws away a drawing from before the first night" {
  tab = open_tab("/")
  draw(tab, "cats", "fish")
  tab.click("New square")
  expect tab.is_visible(warning)
}

test "the picker warns just when the player has made something, and hasn't presented it" {
  set_time_limit(120s)
  var study = first_dusk
  (sets_cage, draws, passes_night) = (each(false, true), each(false, true), each(false, true))
  presents = passes_night and each(false, true)
  if sets_cage { study.set_cage(:b, Cage([:ants])) }
  if draws { study.toggle_link(:takes(:cats, :fish)) }
  if passes_night { study.pass_night() }
  if presents { study.present() }
  tab = open_study(study)
  tab.click("New square")
  expect tab.is_visible(warning) == ((sets_cage or draws or passes_night) and not presents)
}

test "a night that's falling isn't spent in the next square" {
  tab = open_tab("/")
  tab.click("Let night fall")
  start_square(tab, place: :city, number: 7)
  wait(9s)
  expect tab.is_visible("Old city no. 7") and tab.is_visible("Night 1 of 5")
}

test "a replay ends when another tab starts a new square" {
  (tab, other) = (open_tab("/"), open_tab("/"))
  pass_night(tab)
  present(tab)
  expect other.is_visible("Night 1, as it happened")
  start_square(tab)
  expect other.is_visible("Night 1 of 5")
}

test "starting the same square again ends its replay" {
  tab = open_tab("/")
  pass_night(tab)
  tab.click("Set up night 2")
  tab.click("Act it out")
  start_square(tab, number: 216)
  expect tab.texts(css(".sky h2")) == ["Night 1 of 5"] and tab.count(css(".cage")) == 3
}

table Activity       | study: Study | buttons: List<Text> {
  drawing            | first_dusk   | []
  dark               | second_dusk  | ["Let night fall"]
  acting_at_dawn     | first_dawn   | ["Act it out"]
  acting_at_dusk     | second_dusk  | ["Act it out"]
  watching_the_truth | first_dawn   | ["Present my web", "Present it"]
}

test "nothing of the old study shows in a new one, whichever square and tab it starts in" {
  set_time_limit(240s)
  activity = each(Activity.all)
  tab = open_study(activity.study)
  tab.set_frame_rate(4)
  draw(tab, "mice", "cheese")
  tab.click(card("cats"))
  for button in activity.buttons { tab.click(button) }

  square = village(each(216, 344))
  start_square(if each(false, true) { open_tab("/") } else { tab }, number: square.number)
  wait(3s)
  expect tab.screen() == open_study(Study(square), browser: "fresh").screen()
}

test "two presses of Enter keep the study, and keys alone can still start another" {
  tab = open_tab("/")
  pass_night(tab)
  draw(tab, "mice", "cheese")
  for gap in [150ms, 700ms] {
    tab.press_in("New square", "enter")
    wait(gap)
    tab.press("enter")
    tab.reload()
    expect tab.texts(css("hgroup p, .sky h2")) == ["Village green no. 216", "Dawn after night 1"]
    expect arrows(tab) == ["the mice eat cheese"]
  }

  tab.press_in("New square", "enter")
  for key in ["tab", "5", "tab", "tab"] { tab.press(key) }
  expect tab.is_focused("Start")
  tab.press("enter")
  expect tab.texts(css("hgroup p, .sky h2")) == ["Village green no. 5", "Night 1 of 5"]
  expect arrows(tab) == []
}

test "with nothing to throw away, Enter on a kind of square starts it" {
  tab = open_tab("/")
  tab.press_in("New square", "enter")
  expect not tab.is_visible(warning)
  number = tab.value(number_field)
  tab.press("down")
  tab.press("enter")
  expect tab.texts(css("hgroup p, .sky h2")) == ["Market town no. {number}", "Night 1 of 5"]
  expect tab.count(css("dialog")) == 0
}

test "a key throws a study away only on Start or in the number, and with the warning in view" {
  set_time_limit(120s)
  (width, height) = each((1280, 800), (683, 325), (320, 480))
  key = each("enter", "shift+enter", "space")
  tab = open_tab("/")
  tab.resize(width, height)
  for tabs in 0..4 {
    // The warning may be there from the start, or come with a dawn while the dialog is open.
    for is_late in [false, true] {
      tab.store(:local, "study", json.encode(first_dusk))
      tab.reload()
      tab.click("Let night fall")
      if not is_late { wait(3s) }
      tab.press_in("New square", "enter")
      for _ in 0..tabs { tab.press("tab") }
      wait(3s)
      (frame, alert) = (tab.bounding_box(css("dialog")), tab.bounding_box(css(".alert")))
      expect frame.y <= alert.y and alert.y + alert.height <= frame.y + frame.height
      if not is_late {
        expect not alert.overlaps(tab.bounding_box(css("dialog :focus")))
      }

      is_chosen = tab.is_focused("Start") or (tab.is_focused(number_field) and key != "space")
      tab.press(key)
      expect tab.is_visible("Village green no. 216") != is_chosen
    }
  }
}
