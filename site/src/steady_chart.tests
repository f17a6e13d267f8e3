// A press on a box in the chart leaves that box under the pointer.
import test_tabs { BrowserTab, css, wait }
import ./helpers { after_nights, box, open_study, present, scroll_page, to_the_foot }
import ./rules/web { possible_links }
import ./words

with test_tabs

fn press_in_place(tab: BrowserTab) {
  tab.pointer_down()
  tab.pointer_up()
}

test "crossing out links at the foot of the page leaves a perfect web perfect" {
  set_time_limit(120s)
  var study = after_nights(2)
  for link in study.square.hidden_web().web.links { study.toggle_link(link) }
  tab = open_study(study)
  tab.resize(1440, 790)
  scroll_page(tab, to_the_foot)
  tab.hover(box("the mice take bread"))
  press_in_place(tab)
  wait(700ms)
  press_in_place(tab)
  expect tab.name_of(css(".chart .crossed")) == "the mice take bread: crossed out"
  tab.double_click(box("the cats take apple"))
  expect tab.name_of(box("the cats take apple")) == "the cats take apple: crossed out"
  expect tab.count(css(".chart .drawn")) == 10 and tab.texts(css(".progress dd"))[1] == "6 of 6"
  present(tab)
  expect tab.count(css(".stars .earned")) == 3
}

test "each box of a blank chart takes three presses without moving" {
  set_time_limit(240s)
  (width, height) = each((1280, 720), (1440, 790), (1920, 1080), (390, 800))
  tab = open_study(after_nights(2))
  tab.resize(width, height)
  chart = tab.bounding_box(css(".chart"))
  scroll_page(tab, each(to_the_foot, chart.y + chart.height - F64(height)))
  for statement in possible_links.map(link => words.statement(link)) {
    tab.hover(box(statement))
    top = tab.bounding_box(box(statement)).y
    for label in ["drawn", "crossed out", "blank"] {
      press_in_place(tab)
      expect tab.name_of(box(statement)) == "{statement}: {label}"
      expect (tab.bounding_box(box(statement)).y - top).abs() <= 1.0
    }
  }
}
