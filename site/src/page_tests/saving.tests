// Saves that can't be read, and a browser that can't save.
import json
import test_tabs { open_tab }
import ../rules/cage { Cage }
import ./helpers { arrows, draw, pass_night, start_square }
import ./studies { first_dusk, first_night }

with test_tabs

const damaged = `{"square": 3}`

test "a damaged save gives the first square with no message, and is kept aside at the next move" {
  tab = open_tab("/")
  tab.store(:local, "study", damaged)
  tab.reload()
  expect tab.is_visible("Village green no. 216") and tab.is_visible("Night 1 of 5")
  expect tab.screen() == open_tab("/", browser: "fresh").screen()

  tab.click("Less bread in cage A")
  var expected = first_dusk
  expected.set_cage(:a, Cage { ..first_night.cage(:a), piles: [5, 6, 6, 6] })
  expect tab.stored(:local, "study") == json.encode(expected)
  expect tab.stored(:local, "study.unread") == damaged and tab.is_enabled("Undo")
}

test "play goes on after a damaged save, and while nothing can be saved" {
  tab = open_tab("/")
  if each(false, true) { tab.store(:local, "study", damaged) }
  tab.reload()
  tab.set_storage_full(each(false, true))
  pass_night(tab)
  draw(tab, "cats", "fish")
  draw(tab, "mice", "cheese")
  expect tab.is_visible("Dawn after night 1") and arrows(tab).size == 2
  start_square(tab, number: 344)
  expect tab.is_visible("Village green no. 344") and arrows(tab) == []
}
