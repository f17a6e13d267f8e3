// What the player needs to see isn't hidden behind the strip or the top bar.
import test_tabs { BrowserTab, css, open_tab }
import ./helpers { pass_night }

with test_tabs

// The parts of the page that stay put while the rest scrolls under them.
const sticky_parts = [".tools", ".strip", ".web-panel"]

// Whether all of what matches is in the window, under the top bar, with nothing sticky over it.
fn is_in_view(tab: BrowserTab, selector: Str, window_height: Int) -> Bool {
  (target, bar) = (tab.bounding_box(css(selector)), tab.bounding_box(css(".tools")))
  around = sticky_parts.filter(part => tab.count(css("{part} :is({selector})")) > 0)
  top = if around == [".tools"] { 0.0 } else { bar.y + bar.height }
  top <= target.y
    and target.y + target.height <= F64(window_height)
    and sticky_parts.all(
      part => around.has(part) or not tab.bounding_box(css(part)).overlaps(target)
    )
}

test "Tab brings a pile's button and its number out from behind the strip" {
  tab = open_tab("/")
  tab.resize(1280, 560)
  for _ in 0..10 { tab.press("tab") }
  expect tab.is_focused("Less fish in cage A")
  expect is_in_view(tab, ":focus", 560) and is_in_view(tab, ":focus + b", 560)
  tab.press("space")
  expect tab.texts(css(":focus + b")) == ["5"]
}

test "\"Act it out\" starts with its heading and its way back in view" {
  height = each(800, 664)
  tab = open_tab("/")
  tab.resize(390, height)
  pass_night(tab)
  tab.click("Act it out")
  expect tab.texts(css(".sky h2")) == ["Night 1, as your web tells it"]
  expect is_in_view(tab, ".sky h2", height)
    and is_in_view(tab, ".strip > button:last-child", height)
}
