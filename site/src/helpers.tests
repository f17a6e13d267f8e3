import test_tabs { BrowserTab, wait }

pub fn pass_night(tab: BrowserTab) {
  tab.click("Let night fall")
  wait(3s)
}
