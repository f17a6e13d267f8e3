// A press on a box in the chart leaves that box under the pointer.
import random
import test_tabs { BrowserTab, css, wait }
import ../rules/cage { Cage, PileSize }
import ../rules/cast { Visitor }
import ../rules/study { Night }
import ../rules/web { possible_links }
import ../words
import ./helpers { box, card, open_study, present, press_in_place, scroll_page, to_the_foot }
import ./studies { first_dawn, first_night, later_night, study_after, true_web }

with test_tabs

test "crossing out links at the foot of the page leaves a perfect web perfect" {
  set_time_limit(120s)
  tab = open_study(study_after([first_night, later_night], sketch: true_web))
  tab.resize(1440, 790)
  scroll_page(tab, to_the_foot)
  tab.hover(box("the mice take bread"))
  press_in_place(tab)
  wait(700ms)
  press_in_place(tab)
  expect tab.name_of(css(".chart .crossed")) == "the mice take bread: crossed out"
  tab.double_click(box("the cats take apple"))
  expect tab.name_of(box("the cats take apple")) == "the cats take apple: crossed out"
  expect tab.count(css(".chart .drawn")) == 10 and tab.texts(css(".progress dd"))[1] == "6 of 6"
  present(tab)
  expect tab.count(css(".stars .earned")) == 3
}

test "each box of a blank chart takes three presses without moving" {
  set_time_limit(240s)
  (width, height) = each((1280, 720), (1440, 790), (1920, 1080), (390, 800))
  tab = open_study(study_after([first_night, later_night]))
  tab.resize(width, height)
  chart = tab.bounding_box(css(".chart"))
  scroll_page(tab, each(to_the_foot, chart.y + chart.height - F64(height)))
  for statement in possible_links.map(link => words.link_in_chart(link)) {
    tab.hover(box(statement))
    top = tab.bounding_box(box(statement)).y
    for label in ["drawn", "crossed out", "blank"] {
      press_in_place(tab)
      expect tab.name_of(box(statement)) == "{statement}: {label}"
      expect (tab.bounding_box(box(statement)).y - top).abs() <= 1.0
    }
  }
}

const trays: List<[PileSize; 4]> = [[6, 6, 6, 6], [12, 10, 1, 1], [0, 12, 0, 12]]

// Two to five nights, with piles of one and two digits.
fn any_nights(edit rng: random.Rng) -> List<Night> {
  var nights: List<Night> = [first_night]
  for _ in 0..=rng.below(4) {
    var night = first_night
    for edit cage in night.cages {
      piles = trays[rng.below(trays.size)]
      open_to = Visitor.all.filter(_ => rng.below(5) > 0)
      cage = Cage { open_to, piles }
    }

    nights.push(night)
  }

  nights
}

// What else on the page a mark can change.
type Showing = notebook | sorted_notebook | replay | hint | half_drawn_link

fn show(tab: BrowserTab, showing: Showing) {
  match showing {
    :notebook => {}
    :sorted_notebook => tab.click(css(".notes th button", text: "Yours"))
    :replay => {
      tab.click("Act it out")
      tab.type("Time of night", "100")
    }
    :hint => tab.click("Hint")
    :half_drawn_link => tab.click(card("cats"))
  }
}

// The browser can hide a change of size by scrolling, but not at every place on the page.
fn heights(tab: BrowserTab) -> List<F64> {
  tab.bounding_boxes(css("main > section")).map(it => it.height.round())
}

test "no press on the chart moves its box or resizes the page, whatever is showing" {
  set_time_limit(240s)
  showing = each(Showing.all)
  (width, height) = each((320, 640), (360, 740), (800, 1300), (1000, 700), (1440, 600))
  var rng = random.new(width + Int(showing))

  // From the true web, each press makes notes come and go, and changes which cages fit.
  tab = open_study(study_after(any_nights(edit rng), sketch: true_web))
  tab.resize(width, height)
  show(tab, showing)
  sizes = heights(tab)
  for link in rng.sample(true_web.links, 4) {
    scroll_page(tab, to_the_foot)
    scroll_page(tab, -F64(rng.below(3) * 80))
    target = box(words.link_in_chart(link))
    tab.hover(target)
    top = tab.bounding_box(target).y
    for _ in 0..3 {
      press_in_place(tab)
      expect (tab.bounding_box(target).y - top).abs() <= 1.0
      expect heights(tab) == sizes
    }
  }
}

test "a replay keeps its size as a web is filled in, however long its lines get" {
  set_time_limit(120s)
  tab = open_study(first_dawn)
  tab.resize(each(320, 390, 820), 800)
  show(tab, :replay)
  sizes = heights(tab)
  for link in possible_links.filter(it => it is :takes(_, _) | :scares(_, :ants)) {
    tab.click(box(words.link_in_chart(link)))
    expect heights(tab) == sizes
  }
}
