// The chart of links, and its crosses.
import test_tabs { BrowserTab, css, open_blank_tab, open_tab }
import ../rules/web { possible_links }
import ../words
import ./helpers {
  Press, arrows, box, draw, draw_nearly_all, pass_night, present, press_by, set_mark,
}

with test_tabs

fn marks(tab: BrowserTab) -> (Int, Int) {
  (tab.count(css(".chart .drawn")), tab.count(css(".chart .crossed")))
}

test "the chart has all 30 links, by visitor and then by food or victim" {
  tab = open_tab("/")
  tab.focus(box("the sweeper takes bread"))
  var expected = List<Text>()
  for subject in [
    "the sweeper takes", "the cats take", "the pigeons take", "the mice take", "the ants take",
  ] {
    for food in ["bread", "cheese", "fish", "apple"] { expected.push("{subject} {food}") }
  }

  for at, subject in [
    "the sweeper scares", "the cats scare", "the pigeons scare", "the mice scare",
  ] {
    for victim in ["cats", "pigeons", "mice", "ants"][at..] {
      expected.push("{subject} the {victim}")
    }
  }

  expect tab.count(css(".chart button")) == 30
  for statement in expected {
    if tab.name_of(css(":focus")) == "Who scares whom" { tab.press("tab") }  // That's the table.
    expect tab.is_focused(box(statement))
    tab.press("tab")
  }

  // Hints go by this list.
  expect possible_links.map(link => words.link_in_chart(link)) == expected
}

test "presses draw a link, cross it out and clear it, by mouse, touch or keyboard" {
  set_time_limit(120s)
  press = each(Press.click, :tap, :enter, :space)
  tab = open_blank_tab()
  if press == :tap { tab.add_touch_screen() }
  tab.visit("/")
  target = box("the cats scare the mice")
  for label in ["drawn", "crossed out", "blank"] {
    press_by(tab, press, target)
    expect tab.name_of(target) == "the cats scare the mice: {label}"
    expect marks(tab) == (Int(label == "drawn"), Int(label == "crossed out"))
    expect arrows(tab) == if label == "drawn" { ["the cats scare the mice"] } else { [] }
  }
}

test "a cross is saved, counts as work, and gives way to an arrow" {
  tab = open_tab("/")
  set_mark(tab, "the ants take fish", :crossed)
  tab.reload()
  expect tab.name_of(box("the ants take fish")) == "the ants take fish: crossed out"
  tab.click("New square")
  expect tab.has_text(css("dialog"), "This throws away your unfinished study")
  tab.click("Cancel")

  draw(tab, "ants", "fish")
  expect marks(tab) == (1, 0) and arrows(tab) == ["the ants eat fish"]
  draw(tab, "ants", "fish")
  expect marks(tab) == (0, 0) and arrows(tab) == []
  tab.click("New square")
  expect not tab.has_text(css("dialog"), "This throws away")
}

test "fitting, acting out and marking treat a cross as a blank" {
  set_time_limit(120s)
  seen = ["blank", "crossed"].map(browser => {
    tab = open_tab("/", browser: browser)
    pass_night(tab)
    draw_nearly_all(tab)
    if browser == "crossed" {
      set_mark(tab, "the mice scare the ants", :crossed)
      set_mark(tab, "the ants take fish", :crossed)
    }

    tab.click("Act it out")
    tab.type("Time of night", "100")
    before = tab.texts(css(".fit, .count, .log li, .progress dd"))
    present(tab)
    expect tab.count(css(".chart")) == 0
    before + tab.texts(css(".summary, .errors li"))
  })

  expect seen[0] == seen[1] and seen[0].has("You found 9 of its 10 links in 1 night.")
}
