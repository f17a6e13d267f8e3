// Replays of a night, as it happened or as the player's web tells it.
import test_tabs { BrowserTab, css, open_tab, wait }
import ./helpers { draw, open_doors, pass_night, present }

with test_tabs

fn after_one_night() -> BrowserTab {
  tab = open_tab("/")
  tab.set_frame_rate(4)
  pass_night(tab)
  tab
}

fn log(tab: BrowserTab, spot: Str) -> List<Text> { tab.texts(css("[data-spot={spot}] .log li")) }

test "a presented study replays what really happened" {
  tab = after_one_night()
  present(tab)
  expect tab.is_visible("Night 1, as it happened")
  wait(15s)
  expect log(tab, "a") == [
    "Sweeper: swept up 4 fish 4 apple",
    "Cats: ate 2 fish",
    "Pigeons: ate 2 bread 2 cheese",
    "Mice: scared off by cats",
    "Ants: ate 1 bread 1 apple",
  ]
  expect log(tab, "b") == [
    "Sweeper: swept up 4 fish 4 apple",
    "Cats: shut out",
    "Pigeons: ate 2 bread 2 cheese",
    "Mice: ate 2 cheese",
    "Ants: scared off by mice",
  ]
  expect tab.texts(css(".tally")) == [
    "8 eaten + 8 swept + 8 left = 24",
    "6 eaten + 8 swept + 10 left = 24",
    "2 eaten + 0 swept + 22 left = 24",
  ]
  expect tab.count(css("[data-spot=b] .scrap")) == 10
    and tab.count(css("[data-spot=c] .actor")) == 1
  expect tab.count(css(".threat")) == 2 and tab.count(css(".mismatch")) == 0

  // The cats' door is at 83, and the mice stand 19 to each side of 177.
  expect tab.attribute(css("[data-spot=a] .threat"), "d") == "M83 189 Q83 216 158 216"

  tab.click("My web")
  wait(15s)
  expect tab.texts(css(".tally"))[0] == "0 eaten + 0 swept + 24 left = 24"
  expect tab.count(css(".mismatch")) == 3
}

test "acting out a web shows only what has been drawn" {
  tab = after_one_night()
  draw(tab, "mice", "cheese")
  tab.click("Act it out")
  expect tab.is_visible("Night 1, as your web tells it")
    and tab.count(css("[aria-label='Whose version']")) == 0
  wait(15s)
  expect log(tab, "a")[2..4] == ["Pigeons: came, and took nothing", "Mice: ate 2 cheese"]
  expect tab.count(css(".mismatch")) == 2

  draw(tab, "pigeons", "mice")
  expect log(tab, "a")[3] == "Mice: scared off by pigeons"
  tab.click("Back to the cages")
  expect tab.is_visible("Dawn after night 1")
}

test "a replay can be paused, scrubbed, and played again from its end" {
  tab = after_one_night()
  present(tab)
  tab.click("Pause")
  wait(15s)
  expect log(tab, "a")[0] == "Sweeper: due at 9 pm"

  tab.type("Time of night", "40")
  expect tab.texts(css(".tally"))[0] == "2 eaten + 8 swept + 14 left = 24"
  tab.type("Time of night", "100")
  tab.click("Play")
  wait(500ms)
  expect tab.texts(css(".tally"))[0] == "0 eaten + 0 swept + 24 left = 24"
}

// Adds up the numbers in the lines of a log that have this verb.
fn logged(lines: [Text], verb: Str) -> Int {
  lines
    .filter(line => line.contains(": {verb} "))
    .sum(line => line.split(' ').list().filter_map(word => word.to_int()).sum())
}

test "at every moment, the log has reported just the scraps that the tally has counted" {
  set_time_limit(120s)
  tab = after_one_night()
  present(tab)
  for percent in 0..=100 {
    tab.type("Time of night", "{percent}")
    expect tab.texts(css(".tally")) == ["a", "b", "c"].map(spot => {
      lines = log(tab, spot)
      (eaten, swept) = (logged(lines, "ate"), logged(lines, "swept up"))
      "{eaten} eaten + {swept} swept + {24 - eaten - swept} left = 24"
    })
  }

  tab.type("Time of night", "10")
  expect log(tab, "a")[0] == "Sweeper: came in"
}

test "each night replays its own cages, and holds still for someone who wants less motion" {
  tab = after_one_night()
  tab.set_reduced_motion(true)
  tab.click("Set up night 2")
  open_doors(tab, "A", ["cats"])
  pass_night(tab)
  present(tab)
  expect tab.texts(css(".tally"))[0] == "8 eaten + 8 swept + 8 left = 24"
  tab.click("Replay night 2")
  expect tab.texts(css(".tally"))[0] == "3 eaten + 0 swept + 21 left = 24"
}
