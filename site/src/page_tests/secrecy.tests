// Plays the same study in two squares whose webs differ, though their counts so far don't, and
// checks that the two pages can't be told apart.
import test_tabs { BrowserTab, css, wait }
import ../rules/cage { Cage }
import ../rules/notebook { write_up }
import ../rules/square { Place, Square, max_number }
import ../rules/study { Night, Study }
import ../rules/verdict { judge }
import ./helpers { draw, open_doors, open_study }
import ./studies { first_night, set_out, study_after, village }

with test_tabs

// Of the pairs of squares that give the same counts in this night, the one that differs most.
fn find_twins(place: Place, night: Night) -> (Square, Square) {
  var by_counts = Map<List<List<Size>>, List<Square>>()
  for number in 1..=max_number {
    square = Square { place, number }
    counts = write_up(square.hidden_web().web, [night]).map(entry => entry.counts)
    by_counts.get_or_insert(counts, []).push(square)
  }

  pairs = by_counts.values().flat_map(alike => alike[1..].map(other => (alike[0], other)))
  pairs.max_by(((one, other)) => judge(one.hidden_web().web, other.hidden_web().web).errors())
    else panic("no two squares give the same counts")
}

fn start(square: Square, night: Night, browser: Str) -> BrowserTab {
  var study = Study(square)
  set_out(edit study, night)
  tab = open_study(study, browser: browser)
  tab.set_frame_rate(4)
  tab
}

// The words and controls, and how many shapes there are, in all and in each cage.
fn appearance(tab: BrowserTab, square: Square) -> (Text, List<Int>) {
  parts = ["body", "[data-spot=a]", "[data-spot=b]", "[data-spot=c]"]
  (tab.screen().replace(square.title(), "the square"), parts.map(it => tab.count(css("{it} *"))))
}

type Step =
  | nightfall
  | dawn
  | sketch
  | hint
  | act_it_out
  | back
  | next_evening
  | suggest
  | change_doors
  | ask

fn take_step(tab: BrowserTab, step: Step) {
  match step {
    :nightfall => tab.click("Let night fall")
    :dawn => wait(3s)
    :sketch => {
      draw(tab, "mice", "cheese")
      draw(tab, "cats", "mice")
    }
    :hint => tab.click("Hint")
    :act_it_out => {
      tab.click("Act it out")
      tab.type("Time of night", "100")
    }
    :back => tab.click("Back to the cages")
    :next_evening => tab.click("Set up night 2")
    :suggest => tab.click("Suggest cages")
    :change_doors => {
      open_doors(tab, "A", ["sweeper", "cats", "pigeons", "mice", "ants"])
      open_doors(tab, "B", ["cats", "ants"])
    }
    :ask => tab.click("Present my web")
  }
}

test "until the web is presented, the page shows nothing of it but the counts" {
  set_time_limit(240s)
  night = Night { cages: [Cage([:cats, :mice]), Cage([:mice]), Cage([:sweeper])] }
  (one, other) = find_twins(each(Place.all), night)
  (tab, twin) = (start(one, night, "one"), start(other, night, "other"))
  expect appearance(tab, one) == appearance(twin, other)
  for step in Step.all {
    take_step(tab, step)
    take_step(twin, step)
    expect appearance(tab, one) == appearance(twin, other)
  }

  tab.click("Present it")
  twin.click("Present it")
  expect appearance(tab, one) != appearance(twin, other)
}

test "two squares with the same counts get the same hints and the same suggestion" {
  set_time_limit(120s)
  one = study_after([first_night], square: village(559))
  other = study_after([first_night], square: village(975))
  expect judge(one.square.hidden_web().web, other.square.hidden_web().web).errors() > 0
  (tab, twin) = (open_study(one, browser: "one"), open_study(other, browser: "other"))

  // Each link that's named is pressed, which leads on to the next hint.
  following = List.filled(12, ["Hint", css(".named")]).flat_map(it => it)
  for target in following + ["Set up night 2", "Suggest cages"] {
    tab.click(target)
    twin.click(target)
    expect appearance(tab, one.square) == appearance(twin, other.square)
  }
}
