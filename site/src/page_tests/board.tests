// Drawing on the web by clicks, drags and keys, and the line under it.
import test_tabs { BoundingBox, css, open_blank_tab, open_tab }
import ../rules/web { Web, possible_links }
import ./helpers { arrows, box, card, draw, instructions, open_study }
import ./studies { study_after }

with test_tabs

test "two clicks draw a link, and the same two rub it out" {
  tab = open_tab("/")
  draw(tab, "cats", "fish")
  draw(tab, "sweeper", "mice")
  draw(tab, "sweeper", "apple")
  draw(tab, "cats", "fish")
  expect tab.is_visible("Rubbed out: the cats eat fish. Do the same again to undo that.")
  tab.reload()
  expect arrows(tab) == ["the sweeper scares the mice", "the sweeper sweeps up apple"]
}

test "the line under the web goes back to its instructions when a box changes the chart" {
  tab = open_tab("/")
  draw(tab, "cats", "apple")
  tab.click("Let ants into cage C")
  expect tab.texts(css(".caption"))
    == ["Drawn: the cats eat apple. Do the same again to undo that."]
  tab.click(box("the cats take apple"))
  expect tab.name_of(box("the cats take apple")) == "the cats take apple: crossed out"
  expect tab.texts(css(".caption")) == [instructions]

  // The old line doesn't come back with the chart that it was about.
  for _ in 0..2 { tab.click(box("the cats take apple")) }
  expect arrows(tab) == ["the cats eat apple"] and tab.texts(css(".caption")) == [instructions]
}

test "a press on a box calls off a link that's half drawn" {
  tab = open_tab("/")
  tab.click(card("cats"))
  tab.click(box("the ants take fish"))
  expect tab.texts(css(".caption")) == [instructions]
  draw(tab, "mice", "cheese")
  expect arrows(tab) == ["the ants eat fish", "the mice eat cheese"]
}

test "a link that can't be is explained, and not drawn" {
  tab = open_tab("/")
  draw(tab, "mice", "cats")
  expect tab.is_visible("A visitor can only scare those who come after it, to its right.")
  tab.click(card("fish"))
  expect tab.is_visible("Start from a visitor, and then choose the food.")
  draw(tab, "ants", "ants")
  expect arrows(tab) == []
}

test "the keyboard draws too, and Escape lets go of a visitor" {
  tab = open_tab("/")
  tab.press_in(card("cats"), "enter")
  expect tab.count(css(".node.target")) == 7
  tab.press("escape")
  tab.press_in(card("mice"), "enter")
  tab.press_in(card("cheese"), "enter")
  expect arrows(tab) == ["the mice eat cheese"]
}

test "a drag draws one link, which runs from one card to the other" {
  tab = open_tab("/")
  tab.drag(card("pigeons"), card("apple"))
  expect arrows(tab) == ["the pigeons eat apple"]
  expect tab.count(css(".node[aria-pressed=true]")) == 0

  line = tab.bounding_box(css(".arrow .shaft"))
  (from, to) = (tab.bounding_box(card("pigeons")), tab.bounding_box(card("apple")))
  expect from.x < line.x < from.x + from.width and to.x < line.x + line.width < to.x + to.width

  draw(tab, "cats", "mice")
  expect arrows(tab) == ["the pigeons eat apple", "the cats scare the mice"]
}

test "a drag that's dropped on nothing, or cut short, draws nothing" {
  tab = open_blank_tab()
  tab.add_touch_screen()
  tab.visit("/")
  tab.drag(card("cats"), css("#web-title"))

  tab.finger_down(card("cats"), 20.0, 20.0)
  tab.finger_move(card("fish"), 20.0, 20.0)
  expect tab.count(css(".thread")) == 1
  tab.cancel_touch()
  expect tab.count(css(".thread")) == 0 and arrows(tab) == []

  tab.finger_down(card("ants"), 20.0, 20.0)
  tab.finger_move(card("bread"), 20.0, 20.0)
  tab.finger_up()
  tab.tap(card("cats"))
  tab.tap(card("fish"))
  expect arrows(tab) == ["the ants eat bread", "the cats eat fish"]
}

test "a drag that Escape calls off doesn't start the next link" {
  tab = open_tab("/")
  tab.point_at(card("cats"), 20.0, 20.0)
  tab.pointer_down()
  tab.point_at(card("fish"), 20.0, 20.0)
  tab.press("escape")
  tab.pointer_up()
  draw(tab, "mice", "cheese")
  expect arrows(tab) == ["the mice eat cheese"]
}

test "a pinch on two visitors draws nothing" {
  tab = open_tab("/")
  tab.finger_down(card("mice"), 30.0, 30.0, finger: 1)
  tab.finger_down(card("cats"), 30.0, 30.0, finger: 2)
  tab.finger_move(card("cats"), 15.0, 30.0, finger: 2)
  tab.finger_move(card("mice"), 45.0, 30.0, finger: 1)
  tab.finger_up(finger: 1)
  tab.finger_up(finger: 2)
  expect arrows(tab) == []
}

test "with another finger on the board, a drag draws its own link or none" {
  set_time_limit(240s)
  other = each(card("sweeper"), card("ants"), card("bread"), css(".board .links"))
  tab = open_tab("/")
  for finger in each([1, 2], [2, 1]) {
    tab.finger_down(if finger == 1 { card("cats") } else { other }, 30.0, 30.0, finger: finger)
  }

  tab.finger_move(card("fish"), 30.0, 30.0, finger: 1)
  tab.finger_move(other, 33.0, 30.0, finger: 2)
  for finger in each([1, 2], [2, 1]) { tab.finger_up(finger: finger) }
  drawn = arrows(tab)
  expect drawn == [] or drawn == ["the cats eat fish"]

  draw(tab, "mice", "cheese")
  expect arrows(tab) == drawn + ["the mice eat cheese"]
}

test "wherever a press is called off and let go, the board is as it was" {
  set_time_limit(240s)
  tab = open_tab("/")
  before = tab.screen()
  tab.point_at(card("cats"), 20.0, 20.0)
  tab.pointer_down()
  tab.point_at(card(each("cats", "fish")), 25.0, 25.0)
  tab.press("escape")
  tab.point_at(card(each("cats", "mice", "fish")), 30.0, 30.0)
  tab.pointer_up()
  expect tab.screen() == before
}

test "no arrow comes near a label, even with the wide halo of a missed one" {
  tab = open_study(study_after([], phase: :dusk, sketch: Web { links: possible_links }))
  tab.resize(each(360, 1366), 900)
  (labels, lines) = (tab.bounding_boxes(css(".links text")), tab.bounding_boxes(css(".arrow")))
  expect labels.size == 2 and lines.size == 30
  for label in labels {
    margin = BoundingBox { ..label, width: label.width + 5.0 }
    expect not lines.any(line => line.overlaps(margin))
  }
}

test "both labels are level, and start at the same edge" {
  tab = open_tab("/")
  [scares, takes] = tab.bounding_boxes(css(".links text")) else panic("there aren't two labels")
  expect scares.width > scares.height and takes.width > takes.height
  expect (scares.x - takes.x).abs() < 1.0
}
