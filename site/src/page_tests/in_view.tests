// What the player needs to see isn't hidden behind the strip or the top bar.
import test_tabs { BrowserTab, css, open_tab }
import ../rules/study { Study }
import ./helpers { box, open_study, pass_night, scroll_page, to_the_foot }
import ./studies { first_dusk, first_night, later_night, study_after }

with test_tabs

// Whether all of what matches is in the window, with no other sticky part of the page over it.
fn is_in_view(tab: BrowserTab, selector: Str, window_height: Int) -> Bool {
  target = tab.bounding_box(css(selector))
  [bar, strip, sheet] =
    tab.bounding_boxes(css(".tools, .strip, .web-panel")) else panic("the page has one of each")
  if target.y < 0.0 or target.y + target.height > F64(window_height) { return false }
  if target.y < bar.y + bar.height { return is_part_of(tab, selector, ".tools") }
  (not strip.overlaps(target) or is_part_of(tab, selector, ".strip"))
    and (not sheet.overlaps(target) or is_part_of(tab, selector, ".web-panel"))
}

fn is_part_of(tab: BrowserTab, selector: Str, whole: Str) -> Bool {
  tab.count(css("{whole} :is({selector})")) > 0
}

test "Tab brings a pile's button and its number out from behind the strip" {
  tab = open_tab("/")
  tab.resize(1280, 560)
  for _ in 0..10 { tab.press("tab") }
  expect tab.is_focused("Less fish in cage A")
  expect is_in_view(tab, ":focus", 560) and is_in_view(tab, ":focus + b", 560)
  tab.press("space")
  expect tab.texts(css(":focus + b")) == ["5"]
}

test "\"Act it out\" starts with its heading and its way back in view" {
  height = each(800, 664)
  tab = open_tab("/")
  tab.resize(390, height)
  pass_night(tab)
  tab.click("Act it out")
  expect tab.texts(css(".sky h2")) == ["Night 1, as your web tells it"]
  expect is_in_view(tab, ".sky h2", height)
    and is_in_view(tab, ".strip > button:last-child", height)
}

const four_nights = [first_night, later_night, later_night, later_night]

table Stage | study: Study {
  start     | first_dusk
  last_dusk | study_after(four_nights, phase: :dusk)
  acting    | study_after(four_nights, phase: :dusk)
  presented | study_after(four_nights, phase: :presented)
}

fn open_window(stage: Stage, width: Int, height: Int) -> BrowserTab {
  tab = open_study(stage.study)
  tab.set_reduced_motion(true)
  tab.reload()
  tab.resize(width, height)
  if stage == :acting { tab.click("Act it out") }
  tab
}

const windows = [(1280, 560), (1024, 600), (683, 325), (390, 664), (320, 480)]

test "each control that Tab or Shift+Tab reaches comes into view" {
  set_time_limit(240s)
  (stage, (width, height)) = (each(Stage.all), each(windows))
  tab = open_window(stage, width, height)
  last = match stage {
    :start => box("the mice scare the ants")
    :last_dusk | :acting => "Hint"
    :presented => "Try another square"
  }

  tab.focus("How to play")
  for (key, end) in [("tab", last), ("shift+tab", "How to play")] {
    while not tab.is_focused(end) {
      tab.press(key)

      // A table or a list takes the focus too, and may be taller than the window.
      if tab.count(css("button:focus, input:focus")) == 1 {
        expect is_in_view(tab, ":focus", height)
      } else {
        place = tab.bounding_box(css(":focus"))
        expect place.y < F64(height) and place.y + place.height > 60.0
      }
    }
  }
}

test "however a replay is started, words in view say whose version it is" {
  set_time_limit(120s)
  (stage, (width, height)) = (each(Stage.acting, Stage.presented), each(windows))
  tab = open_window(stage, width, height)
  scroll_page(tab, to_the_foot)
  tab.click(if stage == :acting { "Act it out" } else { "Watch the replay" })
  expect is_in_view(tab, ".sky h2", height)

  // The strip can start one too, with the heading scrolled away.
  scroll_page(tab, 100.0)
  tab.click("Replay night 2")
  (selector, said) = if stage == :acting {
    (".strip p", "as your web tells it")
  } else {
    ("[aria-label='Whose version'] [aria-pressed=true]", "True web")
  }

  expect tab.texts(css(selector)) == [said] and is_in_view(tab, selector, height)
}

test "the web's sheet never lies over the square" {
  set_time_limit(120s)
  tab = open_window(each(Stage.last_dusk, Stage.presented), 1280, 700)
  for width in [880, 900, 1024, 1240, 1260] {
    tab.resize(width, 700)
    for pixels in [-to_the_foot, 400.0, to_the_foot] {
      scroll_page(tab, pixels)
      expect not tab.bounding_box(css(".web-panel")).overlaps(tab.bounding_box(css(".scene")))
    }
  }
}
