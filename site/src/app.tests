// What has to hold of the page as a whole. The tests of its parts are in page_tests.
import test_tabs { css, open_tab }
import ./page_tests/helpers { draw, pass_night, present }

with test_tabs

test "nothing spills off the side of a narrow screen" {
  set_time_limit(120s)
  tab = open_tab("/")
  tab.set_reduced_motion(true)
  tab.resize(each(360, 820, 1260), 800)
  expect not tab.overflows_horizontally(css("html"))
  expect not tab.overflows_horizontally(css("[data-spot=a] .cage-card"))
  pass_night(tab)
  draw(tab, "mice", "fish")
  expect not tab.overflows_horizontally(css("html"))
  notes = tab.bounding_box(css(".notes"))
  expect tab.bounding_boxes(css(".fit")).all(it => it.x + it.width <= notes.x + notes.width)
  present(tab)
  expect not tab.overflows_horizontally(css("html"))
}

test "clicking at random never breaks the page" {
  set_time_limit(240s)
  tab = open_tab("/")
  tab.set_frame_rate(4)
  pass_night(tab)
  if each(false, true) { present(tab) }
  tab.run_random_steps(60)
}
