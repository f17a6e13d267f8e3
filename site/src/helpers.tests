import test_tabs { BrowserTab, css, wait }

pub fn pass_night(tab: BrowserTab) {
  tab.click("Let night fall")
  wait(3s)
}

// A card on the board, by the name of its visitor or its food.
pub fn card(name: Str) -> Text { css("[data-node={name}]") }

pub fn draw(tab: BrowserTab, from: Str, to: Str) {
  tab.click(card(from))
  tab.click(card(to))
}

// What the arrows that match a selector say.
pub fn arrows(tab: BrowserTab, selector: Str = ".arrow") -> List<Text> {
  List.filled_by(
    tab.count(css(".board {selector}")),
    i => tab.attribute(css(".board g:nth-child({i + 1} of {selector})"), "aria-label") else "",
  )
}
