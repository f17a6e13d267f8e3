// Saves that can't be read, and a browser that can't save.
import test_tabs { open_tab }
import ./helpers { arrows, draw, pass_night, start_square }

with test_tabs

test "a damaged save gives the first square" {
  tab = open_tab("/")
  tab.store(:local, "study", `{"square": 3}`)
  tab.reload()
  expect tab.is_visible("Village green no. 216")
}

test "play goes on after a damaged save, and while nothing can be saved" {
  tab = open_tab("/")
  if each(false, true) { tab.store(:local, "study", `{"square": 3}`) }
  tab.reload()
  tab.set_storage_full(each(false, true))
  pass_night(tab)
  draw(tab, "cats", "fish")
  draw(tab, "mice", "cheese")
  expect tab.is_visible("Dawn after night 1") and arrows(tab).size == 2
  start_square(tab, number: 344)
  expect tab.is_visible("Village green no. 344") and arrows(tab) == []
}
