// What "Hint" says, what it costs, and when its answer goes.
import test_tabs { BrowserTab, css, open_tab, wait }
import ../rules/web { Link, Web, possible_links }
import ../words
import ./helpers {
  arrows, box, draw, draw_true_web, open_study, paid, pass_night, possible_webs, present,
  run_three_nights, set_mark, stars_for_exact_web, start_square,
}
import ./studies { first_dawn, first_night, study_after, true_web }

with test_tabs

const price = "If a hint names a link, this study earns two stars at most."

fn answer(tab: BrowserTab) -> List<Text> { tab.texts(css(".answer p")) }

fn ask(tab: BrowserTab) -> Text {
  tab.click("Hint")
  answer(tab).join("")
}

test "a hint names a link and shows its cages, and leaves the marking to the player" {
  tab = open_study(first_dawn)
  for _ in 0..2 {
    expect ask(tab) == "Cage 1C alone shows that the mice take cheese."
  }

  expect tab.count(css(".chart .blank")) == 30
  expect tab.name_of(css(".chart .named")) == "the mice take cheese: blank"
  expect tab.name_of(css(".answer .guest-list")) == "Open to the mice"

  draw(tab, "mice", "cheese")
  expect ask(tab) == "Cages 1B and 1C together show that the sweeper takes fish."
  expect tab.texts(css(".answer li")) == [
    "1B bread 4 of 6 cheese 2 of 6 fish 2 of 6 apple 2 of 6",
    "1C bread 6 of 6 cheese 4 of 6 fish 6 of 6 apple 6 of 6",
  ]
  expect tab.name_of(css(".answer li:first-child .guest-list"))
    == "Open to the sweeper, the pigeons, the mice and the ants"
}

test "hints put wrong marks right first" {
  tab = open_study(first_dawn)
  draw(tab, "cats", "apple")
  draw(tab, "mice", "bread")
  set_mark(tab, "the cats scare the mice", :crossed)
  expect ask(tab) == "Cage 1C alone shows that the mice don't take bread."
  set_mark(tab, "the mice take bread", :crossed)
  expect arrows(tab) == ["the cats eat apple"]
  expect ask(tab) == "Cages 1A, 1B and 1C together show that the cats don't take apple."
}

test "with nothing to name, a hint says how many links are open, and is free" {
  set_time_limit(120s)
  drawn: List<Link> = [
    :takes(:sweeper, :fish), :takes(:sweeper, :apple), :takes(:cats, :fish),
    :takes(:pigeons, :bread), :takes(:pigeons, :cheese), :takes(:mice, :cheese),
    :takes(:ants, :apple),
  ]
  open: List<Link> = [
    :takes(:cats, :bread), :takes(:ants, :bread), :takes(:ants, :fish), :scares(:cats, :pigeons),
    :scares(:cats, :mice), :scares(:pigeons, :ants), :scares(:mice, :ants),
  ]
  tab = open_study(first_dawn)
  for link in possible_links.filter(it => not open.has(it)) {
    set_mark(tab, words.link_in_chart(link), if drawn.has(link) { :drawn } else { :crossed })
  }

  expect ask(tab)
    == "There's nothing to name: your chart has all that the notebook settles. 7 links are open."
  expect tab.is_visible(price) and stars_for_exact_web(tab) == 3 and not tab.is_visible(paid)
}

test "a hint can come from a later night, and leaves two stars at the third dawn" {
  set_time_limit(120s)
  tab = open_tab("/")
  run_three_nights(tab)
  expect ask(tab) == "Cage 2A alone shows that the sweeper takes fish."
  draw_true_web(tab)
  present(tab)
  expect tab.count(css(".stars .earned")) == 2
}

test "with two webs left and all else marked, a hint says that one link is open, and is free" {
  set_time_limit(120s)
  tab = open_tab("/")
  pass_night(tab)
  tab.click("Set up night 2")
  tab.click("Let ants into cage C")
  pass_night(tab)
  expect possible_webs(tab) == "2"

  draw_true_web(tab)
  for link in possible_links.filter(it => not true_web.has(it) and it != :takes(:ants, :fish)) {
    set_mark(tab, words.link_in_chart(link), :crossed)
  }

  expect ask(tab)
    == "There's nothing to name: your chart has all that the notebook settles. 1 link is open."
  present(tab)
  expect tab.count(css(".stars .earned")) == 3
}

test "hints are there from the first dawn until presenting, except while night falls" {
  tab = open_tab("/")
  expect tab.is_disabled("Hint")
  pass_night(tab)
  expect tab.is_enabled("Hint")
  tab.click("Set up night 2")
  expect tab.is_enabled("Hint")
  wait(1s)
  tab.click("Let night fall")
  expect tab.is_disabled("Hint")
  wait(3s)
  expect ask(tab) != ""
  present(tab)
  expect not tab.is_visible("Hint") and answer(tab) == []
}

test "a hint stays until the chart or the notebook changes, in any tab, and doesn't come back" {
  set_time_limit(120s)
  tab = open_study(first_dawn)
  said = ask(tab)
  mover = if each(false, true) { open_tab("/") } else { tab }
  mover.click("Set up night 2")
  mover.click("Let ants into cage C")
  expect answer(tab) == [said]
  match each("arrow", "box", "night") {
    "arrow" => for _ in 0..2 { draw(mover, "cats", "fish") }
    "box" => for _ in 0..3 { mover.click(box("the cats take fish")) }
    else => pass_night(mover)
  }

  expect answer(tab) == [] and tab.count(css(".named")) == 0
}

test "the price is given beforehand, and neither a reload nor another tab undoes it" {
  set_time_limit(120s)
  (tab, other) = (open_study(first_dawn), open_tab("/"))
  expect tab.is_visible(price) and not tab.is_visible(paid)
  tab.click("Hint")
  tab.reload()
  expect tab.is_visible(paid) and other.is_visible(paid)
  expect stars_for_exact_web(each(tab, other)) == 2 and tab.is_visible(paid)

  // A square that's started over has its stars again.
  start_square(tab, number: 216)
  expect tab.is_visible(price)
}

test "a hint comes into view, and the chart holds still when a press on it makes the hint go" {
  set_time_limit(120s)
  tab = open_study(study_after([first_night], sketch: Web { links: [:takes(:cats, :apple)] }))
  tab.resize(each(360, 1000, 1366), 800)
  tab.click("Hint")
  last = tab.bounding_box(css(".answer li:last-child"))
  expect last.y + last.height <= 800.0
  expect not tab.overflows_horizontally(css(".answer"))
    and not tab.overflows_horizontally(css("html"))
  before = tab.bounding_box(box("the cats take apple"))
  tab.click(box("the cats take apple"))
  expect answer(tab) == []
    and (tab.bounding_box(box("the cats take apple")).y - before.y).abs() < 1.0
}

test "a hint is given, and costs its star, even while nothing can be saved" {
  set_time_limit(120s)
  tab = open_study(first_dawn)
  tab.set_storage_full(true)
  expect ask(tab) == "Cage 1C alone shows that the mice take cheese."
  expect stars_for_exact_web(tab) == 2
}
