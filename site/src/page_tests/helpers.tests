// The steps and targets that the page tests share.
import json
import test_tabs { BrowserTab, css, open_blank_tab, wait }
import ../rules/chart { Mark }
import ../rules/square { Place }
import ../rules/study { Study }
import ../words
import ./studies { true_web }

pub const instructions = "Drag from a visitor to a food that it takes, or to a visitor that it scares. Or click one and then the other."

pub const paid = "Help was used, so this study earns two stars at most."

// Opens the page in a browser that has this study saved.
pub fn open_study(saved: Study, browser: Str = "tab") -> BrowserTab {
  tab = open_blank_tab(browser: browser)
  tab.store(:local, "study", json.encode(saved))
  tab.visit("/")
  tab
}

pub fn pass_night(tab: BrowserTab) {
  wait(1s)  // Any sooner after "Set up night…", and this would be half of a double press.
  tab.click("Let night fall")
  wait(3s)
}

pub fn piles(tab: BrowserTab, spot: Str) -> List<Text> {
  tab.texts(css("[data-spot={spot}] .pile b"))
}

pub fn possible_webs(tab: BrowserTab) -> Text { tab.texts(css(".progress dd"))[0] }

// A card on the board, by the name of its visitor or its food.
pub fn card(name: Str) -> Text { css("[data-node={name}]") }

pub fn draw(tab: BrowserTab, from: Str, to: Str) {
  tab.click(card(from))
  tab.click(card(to))
}

// What the arrows that match a selector say.
pub fn arrows(tab: BrowserTab, selector: Str = ".arrow") -> List<Text> {
  List.filled_by(
    tab.count(css(".board {selector}")),
    i => tab.attribute(css(".board g:nth-child({i + 1} of {selector})"), "aria-label") else "",
  )
}

// A link's place in the chart, by words such as "the cats take fish".
pub fn box(statement: Str) -> Text { css(".chart button[aria-label^='{statement}:']") }

// Presses a link in the chart until it has this mark.
pub fn set_mark(tab: BrowserTab, statement: Str, mark: Mark) {
  for _ in Mark.all {
    if tab.name_of(box(statement)) == "{statement}: {mark.label}" { return }
    tab.click(box(statement))
  }

  panic("{statement} is never {mark.label}")
}

// Opens just the named doors of a cage.
pub fn open_doors(tab: BrowserTab, letter: Str, names: [Str]) {
  for name in ["sweeper", "cats", "pigeons", "mice", "ants"] {
    door = "Let {name} into cage {letter}"
    if (tab.attribute(door, "aria-pressed") == "true") != names.has(name) { tab.click(door) }
  }
}

// Sets up the next night, with just the named doors of each cage open, and lets it fall.
pub fn run_night(tab: BrowserTab, night: Int, a: [Str], b: [Str], c: [Str]) {
  tab.click("Set up night {night}")
  open_doors(tab, "A", a)
  open_doors(tab, "B", b)
  open_doors(tab, "C", c)
  pass_night(tab)
}

// These two nights leave only the first square's web.
pub fn run_two_nights(tab: BrowserTab) {
  pass_night(tab)
  run_night(tab, 2, ["sweeper", "ants"], ["cats", "pigeons"], ["mice", "ants"])
}

pub fn run_three_nights(tab: BrowserTab) {
  run_two_nights(tab)
  run_night(tab, 3, ["sweeper", "cats"], ["cats", "mice"], ["pigeons", "ants"])
}

// All of the first square's web, except that the mice scare the ants.
pub fn draw_nearly_all(tab: BrowserTab) {
  for pair in "sweeper fish,sweeper apple,cats fish,cats mice,pigeons bread,pigeons cheese,mice cheese,ants bread,ants apple".split(
    ','
  ) {
    (from, to) = pair.cut(' ')
    draw(tab, from, to else panic("each pair has a space"))
  }
}

pub fn draw_true_web(tab: BrowserTab) {
  draw_nearly_all(tab)
  draw(tab, "mice", "ants")
}

pub fn present(tab: BrowserTab) {
  tab.click("Present my web")
  tab.click("Present it")
}

// Presents the exact web of the first square, whatever has been drawn so far.
pub fn stars_for_exact_web(tab: BrowserTab) -> Int {
  for link in true_web.links { set_mark(tab, words.link_in_chart(link), :drawn) }

  present(tab)
  tab.count(css(".stars .earned"))
}

// Turns the wheel over the top bar, which is always in view.
pub fn scroll_page(tab: BrowserTab, pixels: F64) { tab.scroll_by(css(".tools"), 0.0, pixels) }

pub const to_the_foot = 9999.0

pub const number_field: Text = css("dialog [inputmode]")

// Starts a study by "New square". What isn't given is left as the dialog offers it.
pub fn start_square(tab: BrowserTab, place: Place? = none, number: Int? = none) {
  tab.click("New square")
  if place is some(kind) { tab.click(css("[value={kind.name}]")) }
  if number is some(chosen) { tab.type(number_field, "{chosen}") }
  tab.click("Start")
}

pub type Press = click | double_click | tap | enter | space

pub fn press_by(tab: BrowserTab, press: Press, target: Str) {
  match press {
    :click => tab.click(target)
    :double_click => tab.double_click(target)
    :tap => tab.tap(target)
    :enter | :space => tab.press_in(target, press.name)
  }
}

// Presses whatever is under the pointer.
pub fn press_in_place(tab: BrowserTab) {
  tab.pointer_down()
  tab.pointer_up()
}
