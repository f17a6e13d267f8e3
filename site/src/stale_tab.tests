// A tab that's frozen in the background misses what other tabs save, and so shows an old study.
import json
import test_tabs { BrowserTab, css }
import ./helpers { open_study }
import ./rules/square { Square }
import ./rules/study { Study }

with test_tabs

fn first_dawn(number: Int) -> Study {
  var study = Study(Square { place: :village, number })
  study.pass_night()
  study
}

fn save_unheard(tab: BrowserTab, newer: Study) {
  tab.store(:local, "study", json.encode(newer), is_heard: false)
}

test "a yes to presenting one study doesn't end another" {
  tab = open_study(first_dawn(216))
  save_unheard(tab, first_dawn(344))
  tab.click("Present my web")
  tab.click("Present it")
  expect tab.texts(css("hgroup p, #web-title")) == ["Village green no. 344", "Your food web"]
}
