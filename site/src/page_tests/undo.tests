// The button, keys and messages of "Undo", and how far back it reaches.
import test_tabs { BrowserTab, css, open_tab, wait }
import ./helpers {
  arrows, box, card, draw, instructions, open_study, pass_night, piles, present, press_in_place,
  stars_for_exact_web, start_square,
}
import ./studies { first_dawn }

with test_tabs

// Presses "Undo", and returns what the newest toast says, without its own button.
fn undo(tab: BrowserTab) -> Text {
  tab.click("Undo")
  said = tab.texts(css(".toast")).first() else panic("it said nothing")
  said.replace(" ×", "")
}

fn is_open(tab: BrowserTab, door: Str) -> Bool { tab.attribute(door, "aria-pressed") == "true" }

test "changes are undone one at a time, latest first, back to the study's start" {
  tab = open_tab("/")
  expect tab.is_disabled("Undo")
  tab.click("Let ants into cage A")
  for _ in 0..2 { tab.click("Less bread in cage B") }
  draw(tab, "mice", "cheese")

  expect undo(tab) == "Undid drawing “the mice take cheese”. It's blank again."
  expect arrows(tab) == [] and piles(tab, "b") == ["4", "6", "6", "6"]
  for bread in ["5", "6"] {
    expect undo(tab) == "Undid taking bread from cage B, which has {bread} again."
    expect piles(tab, "b") == [bread, "6", "6", "6"] and not is_open(tab, "Let ants into cage A")
  }

  expect undo(tab) == "Undid shutting the ants out of cage A."
  expect is_open(tab, "Let ants into cage A") and tab.is_disabled("Undo")
  tab.click("New square")
  expect not tab.has_text(css("dialog"), "This throws away")
}

test "an added scrap and each press on a box are named as they're undone" {
  tab = open_tab("/")
  tab.click("Less fish in cage C")
  tab.click("More apple in cage C")
  for _ in 0..3 { tab.click(box("the cats scare the mice")) }
  expect undo(tab) == "Undid clearing “the cats scare the mice”. It's crossed out again."
  expect undo(tab) == "Undid crossing out “the cats scare the mice”. It's drawn again."
  expect undo(tab) == "Undid drawing “the cats scare the mice”. It's blank again."
  expect undo(tab) == "Undid adding apple to cage C, which has 6 again."
  expect piles(tab, "c") == ["6", "6", "5", "6"]
}

test "it reaches back to the latest dawn, and leaves the next night set up" {
  tab = open_tab("/")
  tab.click("Less cheese in cage C")
  tab.click("Let night fall")
  expect tab.is_disabled("Undo")
  wait(3s)
  expect tab.is_disabled("Undo")
  expect tab.texts(css("[data-spot=c] .counts b"))[1] == "3"
  expect tab.texts(css("[data-spot=c] .counts small"))[1] == "left of 5"

  draw(tab, "mice", "cheese")
  expect tab.texts(css(".progress dd"))[1] == "1 of 3"
  tab.click("Set up night 2")
  tab.click("Let cats into cage C")
  expect undo(tab) == "Undid letting the cats into cage C."
  expect not is_open(tab, "Let cats into cage C") and arrows(tab) == ["the mice eat cheese"]
  tab.click("Undo")
  expect arrows(tab) == [] and tab.texts(css(".progress dd"))[1] == "0 of 3"
  expect tab.is_visible("Night 2 of 5") and piles(tab, "c") == ["6", "5", "6", "6"]
  expect tab.is_disabled("Undo")
}

test "a link that's drawn in the dark is from before the dawn" {
  tab = open_tab("/")
  tab.click("Let night fall")
  draw(tab, "mice", "cheese")
  expect tab.is_disabled("Undo")
  wait(3s)
  expect tab.is_disabled("Undo") and arrows(tab) == ["the mice eat cheese"]
}

test "a drag that draws nothing doesn't count, and there's no redo" {
  set_time_limit(120s)
  tab = open_tab("/")
  draw(tab, "cats", "mice")
  tab.drag(card("ants"), card("cats"))
  tab.click("Undo")
  expect arrows(tab) == [] and tab.texts(css(".caption")) == [instructions]
  draw(tab, "ants", "bread")
  tab.click("Undo")
  expect tab.count(css(".chart .blank")) == 30 and tab.is_disabled("Undo")
}

test "a move in another tab leaves nothing to undo, and an undo reaches both tabs" {
  (first, second) = (open_tab("/"), open_tab("/"))
  draw(first, "cats", "fish")
  expect first.is_enabled("Undo")
  draw(second, "mice", "cheese")
  expect arrows(first) == ["the cats eat fish", "the mice eat cheese"] and first.is_disabled("Undo")
  second.click("Undo")
  for tab in [first, second] {
    expect arrows(tab) == ["the cats eat fish"] and tab.is_disabled("Undo")
  }
}

test "a new square leaves nothing to undo" {
  tab = open_tab("/")
  draw(tab, "cats", "fish")
  start_square(tab, number: each(216, 217))
  expect tab.is_disabled("Undo")
}

test "one undo brings back all three cages from under a suggestion, whose price stays paid" {
  set_time_limit(120s)
  tab = open_study(first_dawn)
  tab.click("Set up night 2")
  for letter in ["A", "B", "C"] {
    tab.click("Let ants into cage {letter}")
    tab.click("Less fish in cage {letter}")
  }

  cages = css(".pile b, .doors [aria-pressed=true]")
  own = tab.texts(cages)
  for _ in 0..2 { tab.click("Suggest cages") }  // The second press changes nothing.
  expect tab.texts(cages) != own and tab.has_text(css(".suggestion"), "Whatever these cages show")
  expect undo(tab)
    == "Undid the suggested cages. Help was used, so this study earns two stars at most."
  expect tab.texts(cages) == own and not tab.has_text(css(".suggestion"), "Whatever these cages")
  for _ in 0..6 { tab.click("Undo") }
  expect tab.is_disabled("Undo")
  tab.reload()
  expect stars_for_exact_web(tab) == 2
}

test "a hint isn't a change, and an undo from before it takes away its answer but not its price" {
  set_time_limit(120s)
  tab = open_study(first_dawn)
  draw(tab, "mice", "bread")
  tab.click("Hint")
  expect tab.count(css(".answer p")) == 1
  tab.click("Undo")
  expect arrows(tab) == [] and tab.count(css(".answer p")) == 0 and tab.is_disabled("Undo")
  expect stars_for_exact_web(tab) == 2
}

test "changes are undone even while nothing can be saved" {
  tab = open_tab("/")
  draw(tab, "cats", "fish")
  tab.set_storage_full(true)
  draw(tab, "mice", "cheese")
  draw(tab, "ants", "apple")
  tab.click("Undo")
  expect arrows(tab) == ["the cats eat fish", "the mice eat cheese"]
  for _ in 0..2 { tab.click("Undo") }
  expect arrows(tab) == [] and tab.is_disabled("Undo")
}

test "the button is in view from the cages, the web and the chart, and its message is clear of it" {
  set_time_limit(120s)
  (width, height) = each((320, 640), (390, 800), (844, 390), (1366, 768))
  tab = open_tab("/")
  tab.resize(width, height)
  tab.tap("Less fish in cage B")
  tab.tap(card("cats"))
  for control in [card("fish"), "Let ants into cage C", box("the mice scare the ants")] {
    tab.tap(control)
    (pressed, button) = (tab.bounding_box(control), tab.bounding_box("Undo"))
    expect 0.0 <= button.y and button.y + button.height <= F64(height) and button.height >= 40.0
    tab.tap("Undo")
    expect tab.count(css(".toast")) == 1
    expect tab.bounding_box(control) == pressed
    expect not tab.bounding_box(css(".toast")).overlaps(tab.bounding_box(css(".tools")))
    wait(6s)
  }
}

test "of a run of undos, the latest message alone shows" {
  tab = open_tab("/")
  for _ in 0..3 { tab.click("Less fish in cage B") }
  for _ in 0..3 { tab.click("Undo") }
  expect tab.texts(css(".toast")) == ["Undid taking fish from cage B, which has 6 again. ×"]
}

test "Ctrl+Z or Cmd+Z brings back a cross from under an arrow, and goes on from there" {
  set_time_limit(120s)
  (tab, keys, link) = (open_tab("/"), each("ctrl+z", "meta+z"), "the cats take apple")
  for _ in 0..2 { tab.click(box(link)) }
  tab.drag(card("cats"), card("apple"))
  expect tab.name_of(box(link)) == "{link}: drawn" and tab.has_text(css(".caption"), "Drawn")
  for label in ["crossed out", "drawn", "blank"] {
    tab.press(keys)
    expect tab.name_of(box(link)) == "{link}: {label}"
      and tab.texts(css(".caption")) == [instructions]
    expect arrows(tab).size == Int(label == "drawn")
  }
}

test "the keys work wherever the focus is, or if it has been lost" {
  set_time_limit(120s)
  tab = open_tab("/")
  for _ in 0..6 { tab.click("Less fish in cage B") }  // The last press disables that button.
  expect tab.bounding_box("Undo").y >= 0.0  // This needs Chromium, whose focus is the real thing.
  tab.press("ctrl+z")
  tab.press_in(css(".toast button"), "ctrl+z")
  tab.click(css("h1"))
  tab.press("ctrl+z")
  tab.press_in(box("the cats take fish"), "ctrl+z")
  expect piles(tab, "b") == ["6", "6", "4", "6"]
}

test "other keys undo nothing, and nor does Ctrl+Z in the dark" {
  tab = open_tab("/")
  draw(tab, "cats", "fish")
  for keys in ["z", "ctrl+shift+z", "ctrl+alt+z", "ctrl+y"] { tab.press(keys) }
  tab.click("Let night fall")
  tab.press("ctrl+z")
  expect arrows(tab) == ["the cats eat fish"]
}

test "keys that are held down undo one change" {
  tab = open_tab("/")
  for _ in 0..3 { tab.click("Less fish in cage B") }
  for key in ["ctrl", "z"] { tab.key_down(key) }
  for _ in 0..2 { tab.key_repeat("z") }
  expect piles(tab, "b") == ["6", "6", "4", "6"]
}

test "Ctrl+Z does nothing in a dialog, and a reload keeps an undo but leaves no more" {
  tab = open_tab("/")
  draw(tab, "cats", "fish")
  draw(tab, "ants", "apple")
  tab.click("New square")
  tab.press("ctrl+z")
  tab.click("Cancel")
  expect arrows(tab) == ["the cats eat fish", "the ants eat apple"]
  tab.click("Undo")
  tab.reload()
  expect arrows(tab) == ["the cats eat fish"] and tab.is_disabled("Undo")
}

test "no dialog lets Ctrl+Z through, wherever its focus has gone" {
  set_time_limit(240s)
  tab = open_study(first_dawn)
  draw(tab, "cats", "fish")
  draw(tab, "ants", "apple")
  tab.click("Undo")
  opener = each("How to play", "New square", "Present my web")
  tab.click(opener)
  tab.press("ctrl+z")
  tab.click(css("dialog h2"))
  tab.press("ctrl+z")
  tab.press_in(css(".toast button"), "ctrl+z")
  tab.click(css(".toast button"))
  tab.press("ctrl+z")
  if opener == "Present my web" {
    // This one stays open after a click outside it.
    tab.point_at(css("dialog"), -40.0, 40.0)
    press_in_place(tab)
    tab.press("ctrl+z")
  }

  for _ in 0..8 {
    tab.press("tab")
    tab.press("ctrl+z")
  }

  expect tab.count(css("dialog")) == 1
  tab.press("escape")
  expect arrows(tab) == ["the cats eat fish"]
  tab.press("ctrl+z")
  expect arrows(tab) == []
}

test "nothing is undone after presenting, or after starting the square over" {
  tab = open_tab("/")
  pass_night(tab)
  draw(tab, "cats", "fish")
  present(tab)
  (report, saved) = (tab.texts(css(".web-panel")), tab.stored(:local, "study"))
  tab.press("ctrl+z")
  expect tab.is_disabled("Undo") and tab.count(css(".toast")) == 0
  expect tab.texts(css(".web-panel")) == report and tab.stored(:local, "study") == saved

  start_square(tab, number: 216)
  tab.press("ctrl+z")
  expect tab.is_disabled("Undo") and arrows(tab) == [] and tab.is_visible("Night 1 of 5")
}

test "closing an undo's message brings up no other" {
  tab = open_tab("/")
  for _ in 0..2 { tab.click("Less bread in cage B") }
  for _ in 0..2 { tab.click("Undo") }
  tab.click("Dismiss")
  for _ in 0..12 {
    expect tab.texts(css(".toast")) == []
    wait(1s)
  }

  expect piles(tab, "b") == ["6", "6", "6", "6"]
  tab.click("Less bread in cage B")
  tab.click("Undo")
  expect tab.texts(css(".toast")) == ["Undid taking bread from cage B, which has 6 again. ×"]
}

type Step = take_bread | undo | close_message | short_wait | long_wait | other_tab | start_over

test "the only message is about the latest undo, and is true while it shows" {
  set_time_limit(120s)
  (tab, other) = (open_tab("/"), open_tab("/"))
  for _ in 0..3 { tab.click("Less bread in cage B") }
  var may_show = false
  for step in [Step.undo, each(Step.all), each(Step.all), :undo] {
    match step {
      :take_bread | :other_tab => if piles(tab, "b")[0] != "0" {
        (if step == :other_tab { other } else { tab }).click("Less bread in cage B")
        may_show = false
      }
      :undo => if tab.is_enabled("Undo") {
        tab.click("Undo")
        expect tab.count(css(".toast")) == 1
        may_show = true
      }
      :close_message => if tab.is_visible("Dismiss") {
        tab.click("Dismiss")
        may_show = false
      }
      :short_wait => wait(2s)
      :long_wait => {
        wait(6s)
        may_show = false
      }
      :start_over => {
        start_square(tab)
        may_show = false
      }
    }

    said = tab.texts(css(".toast"))
    true_message = "Undid taking bread from cage B, which has {piles(tab, "b")[0]} again. ×"
    expect said == [] or (may_show and said == [true_message])
  }
}
