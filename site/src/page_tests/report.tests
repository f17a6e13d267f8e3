// Presenting a web, and the report with its corrections and stars.
import test_tabs { css, open_tab, wait }
import ./helpers {
  arrows, card, draw, draw_nearly_all, draw_true_web, open_doors, open_study, paid, pass_night,
  present, run_three_nights,
}
import ./studies { first_night, study_after, true_web }

with test_tabs

test "the right web in three nights earns three stars" {
  set_time_limit(120s)
  tab = open_tab("/")
  run_three_nights(tab)
  draw_true_web(tab)
  tab.click("Present my web")
  expect tab.has_text(css("dialog"), "no other web")
  tab.click("Present it")
  expect tab.is_focused(css("h2", text: "You found the whole web!"))
  expect tab.texts(css(".summary")) == ["You found 10 of its 10 links in 3 nights."]
  expect tab.count(css(".stars .earned")) == 3 and arrows(tab, ".found").size == 10
}

test "each error is marked, with the cage that would have shown it" {
  set_time_limit(120s)
  tab = open_tab("/")
  pass_night(tab)
  draw_nearly_all(tab)
  draw(tab, "cats", "cheese")
  present(tab)
  tab.reload()
  expect tab.is_visible("Very nearly") and tab.count(css(".stars .earned")) == 0
  expect tab.texts(css(".summary"))
    == ["You found 9 of its 10 links in 1 night, and drew 1 that it doesn't have."]
  expect arrows(tab, ".missed") == ["the mice scare the ants"]
  expect arrows(tab, ".mistaken") == ["the cats eat cheese"]
  expect tab.texts(css(".errors b"))
    == ["Missed: the mice scare the ants.", "Not so: the cats eat cheese."]
  expect tab.texts(css(".errors small")) == [
    "Set out 12 bread for the mice and the ants, and 12 are left. Without this link, it would be 11.",
    "Set out 12 cheese for the cats, and 12 are left. With this link, it would be 9.",
  ]
  expect tab.is_disabled(card("cats"))
}

test "two errors are very nearly right and three aren't, and neither earns a star" {
  set_time_limit(120s)
  (has_false_link, headline) = each((false, "Very nearly"), (true, "The square kept some secrets"))
  tab = open_tab("/")
  pass_night(tab)
  for link in true_web.links {
    if link is :takes(taker, food) { draw(tab, taker.name, food.name) }
  }

  expect arrows(tab).size == 8
  if has_false_link { draw(tab, "cats", "apple") }
  present(tab)
  expect tab.texts(css("#web-title")) == [headline]
  expect tab.name_of(css(".web-panel .stars")) == "0 of 3 stars"
}

test "presenting waits for a dawn, warns of doubts, and can be called off" {
  set_time_limit(120s)
  tab = open_tab("/")
  expect tab.is_disabled("Present my web")
  pass_night(tab)
  tab.click("Present my web")
  expect tab.has_text(css("dialog"), "It doesn't fit every cage")
  tab.click("Not yet")

  draw_true_web(tab)
  tab.click("Set up night 2")
  wait(1s)
  tab.click("Let night fall")
  expect tab.is_disabled("Present my web")
  wait(3s)
  tab.click("Present my web")
  expect tab.has_text(css("dialog"), "it isn't the only web")
}

test "a web that fits the notebook but couldn't be hidden gets a warning" {
  tab = open_tab("/")
  for letter in ["A", "B", "C"] { open_doors(tab, letter, []) }
  pass_night(tab)
  tab.click("Present my web")
  expect tab.has_text(css("dialog"), "several visitors who take nothing")
}

test "a web that another tab changes isn't presented unseen" {
  (tab, other) = (open_tab("/"), open_tab("/"))
  pass_night(tab)
  tab.click("Present my web")
  draw(other, "cats", "fish")
  tab.click("Present it")
  expect tab.is_visible("Your food web") and arrows(tab) == ["the cats eat fish"]
}

test "a fourth night costs a star" {
  set_time_limit(120s)
  tab = open_tab("/")
  for night in 2..=4 {
    pass_night(tab)
    tab.click("Set up night {night}")
  }

  pass_night(tab)
  draw_true_web(tab)
  present(tab)
  expect tab.attribute(css(".web-panel .stars"), "aria-label") == "2 of 3 stars"
}

test "with help, the exact web earns two stars up to the fourth night, and the report says why" {
  set_time_limit(120s)
  (nights, is_helped) = (each(1, 3, 4, 5), each(false, true))
  var study = study_after(List.filled(nights, first_night), sketch: true_web)
  if is_helped { study.take_hint() }
  study.present()
  tab = open_study(study)
  expected = if is_helped { [2, 2, 2, 2, 1] } else { [3, 3, 3, 2, 1] }
  expect tab.count(css(".stars .earned")) == expected[nights - 1]
  expect tab.is_visible(paid) == is_helped
}
