// The steps and targets that the page tests share.
import json
import test_tabs { BrowserTab, css, open_blank_tab, wait }
import ../rules/chart { Mark }
import ../rules/study { Study }
import ../words
import ./studies { true_web }

pub const instructions = "Drag from a visitor to a food that it takes, or to a visitor that it scares. Or click one and then the other."

// Opens the page in a browser that has this study saved.
pub fn open_study(saved: Study, browser: Str = "tab") -> BrowserTab {
  tab = open_blank_tab(browser: browser)
  tab.store(:local, "study", json.encode(saved))
  tab.visit("/")
  tab
}

pub fn pass_night(tab: BrowserTab) {
  wait(1s)  // Any sooner after "Set up night…", and this would be half of a double press.
  tab.click("Let night fall")
  wait(3s)
}

// A card on the board, by the name of its visitor or its food.
pub fn card(name: Str) -> Text { css("[data-node={name}]") }

pub fn draw(tab: BrowserTab, from: Str, to: Str) {
  tab.click(card(from))
  tab.click(card(to))
}

// What the arrows that match a selector say.
pub fn arrows(tab: BrowserTab, selector: Str = ".arrow") -> List<Text> {
  List.filled_by(
    tab.count(css(".board {selector}")),
    i => tab.attribute(css(".board g:nth-child({i + 1} of {selector})"), "aria-label") else "",
  )
}

// A link's place in the chart, by words such as "the cats take fish".
pub fn box(statement: Str) -> Text { css(".chart button[aria-label^='{statement}:']") }

// Presses a link in the chart until it has this mark.
pub fn set_mark(tab: BrowserTab, statement: Str, mark: Mark) {
  for _ in Mark.all {
    if tab.name_of(box(statement)) == "{statement}: {mark.label}" { return }
    tab.click(box(statement))
  }

  panic("{statement} is never {mark.label}")
}

// Opens just the named doors of a cage.
pub fn open_doors(tab: BrowserTab, letter: Str, names: [Str]) {
  for name in ["sweeper", "cats", "pigeons", "mice", "ants"] {
    door = "Let {name} into cage {letter}"
    if (tab.attribute(door, "aria-pressed") == "true") != names.has(name) { tab.click(door) }
  }
}

// These three nights settle the first square's web.
pub fn run_three_nights(tab: BrowserTab) {
  pass_night(tab)
  tab.click("Set up night 2")
  open_doors(tab, "A", ["sweeper", "ants"])
  open_doors(tab, "B", ["cats", "pigeons"])
  open_doors(tab, "C", ["mice", "ants"])
  pass_night(tab)
  tab.click("Set up night 3")
  open_doors(tab, "A", ["sweeper", "cats"])
  open_doors(tab, "B", ["cats", "mice"])
  open_doors(tab, "C", ["pigeons", "ants"])
  pass_night(tab)
}

// All of the first square's web, except that the mice scare the ants.
pub fn draw_nearly_all(tab: BrowserTab) {
  for pair in "sweeper fish,sweeper apple,cats fish,cats mice,pigeons bread,pigeons cheese,mice cheese,ants bread,ants apple".split(
    ','
  ) {
    (from, to) = pair.cut(' ')
    draw(tab, from, to else panic("each pair has a space"))
  }
}

pub fn present(tab: BrowserTab) {
  tab.click("Present my web")
  tab.click("Present it")
}

// Presents the exact web of the first square, whatever has been drawn so far.
pub fn stars_for_exact_web(tab: BrowserTab) -> Int {
  for link in true_web.links { set_mark(tab, words.statement(link), :drawn) }

  present(tab)
  tab.count(css(".stars .earned"))
}

// Turns the wheel over the top bar, which is always in view.
pub fn scroll_page(tab: BrowserTab, pixels: F64) { tab.scroll_by(css(".tools"), 0.0, pixels) }

pub const to_the_foot = 9999.0

pub fn start_village(tab: BrowserTab, number: Int) {
  tab.click("New square")
  tab.type(css("dialog [inputmode]"), "{number}")
  tab.click("Start")
}
