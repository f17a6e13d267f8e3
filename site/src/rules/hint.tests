import ./cage { Cage }
import ./census { count_fitting_webs }
import ./study { Study }

const green = Square { place: :village, number: 216 }

fn first_night(square: Square) -> List<Entry> {
  write_up(square.hidden_web().web, [Study(square).plan])
}

fn summary(hint: Hint) -> (Link, Bool, List<Text>) {
  :named(fact, evidence) = hint else panic("the hint names nothing")
  (fact.link, fact.is_there, evidence.map(entry => entry.tag()))
}

fn drawing(links: List<Link>, crosses: List<Link> = []) -> Chart {
  Chart { sketch: Web { links }, crosses }
}

test "a link that one cage settles comes before those that need several" {
  entries = first_night(green)
  expect summary(find_hint(entries, Chart {})) == (:takes(:mice, :cheese), true, ["1C"])
  expect summary(find_hint(entries, drawing([:takes(:mice, :cheese)])))
    == (:takes(:sweeper, :fish), true, ["1B", "1C"])
}

test "one cage can settle a link while 712,900 webs are still possible" {
  entries = first_night(Square { place: :town, number: 923 })
  expect count_fitting_webs(entries) == 712_900
  expect summary(find_hint(entries, Chart {})) == (:takes(:sweeper, :bread), true, ["1B"])
}

test "a wrong mark comes first, unless its link is open" {
  entries = first_night(green)
  (apple, bread, scare) =
    (Link.takes(:cats, :apple), Link.takes(:mice, :bread), Link.scares(:cats, :mice))
  expect summary(find_hint(entries, drawing([apple, bread], crosses: [scare])))
    == (bread, false, ["1C"])
  expect summary(find_hint(entries, drawing([apple], crosses: [scare, bread])))
    == (apple, false, ["1A", "1B", "1C"])
}

test "following every hint marks 23 links rightly, and never names the other 7" {
  entries = first_night(green)
  var study = Study(green)
  study.set_mark(:scares(:cats, :mice), :crossed)
  var named = List<Fact>()
  while find_hint(entries, study.chart()) is :named(fact, _) {
    study.set_mark(fact.link, if fact.is_there { :drawn } else { :crossed })
    named.push(fact)
    expect study.square.hidden_web().web.has(fact.link) == fact.is_there and named.size <= 23
  }

  expect find_hint(entries, study.chart()) == :nothing(7)
  expect named.map(fact => fact.is_there) == List.filled(7, true) + List.filled(16, false)
  expect possible_links.filter(link => not named.any(fact => fact.link == link)) == [
    :takes(:cats, :bread), :takes(:ants, :bread), :takes(:ants, :fish), :scares(:cats, :pigeons),
    :scares(:cats, :mice), :scares(:pigeons, :ants), :scares(:mice, :ants),
  ]
}

test "cages that let nobody in leave all 30 links open" {
  entries = write_up(Web {}, [Night { cages: [Cage([]), Cage([]), Cage([])] }])
  expect find_hint(entries, drawing([:takes(:cats, :fish)])) == :nothing(30)
}

test "of two cages that are just alike, a hint shows the earlier" {
  entries = write_up(green.hidden_web().web, List.filled(5, Study(green).plan))
  expect summary(find_hint(entries, Chart {})).2 == ["1C"]
  expect summary(find_hint(entries, drawing([:takes(:mice, :cheese)]))).2 == ["1B", "1C"]
}

// A slow model of which link a hint names. Wrong marks come first, then blank links that are there,
// and then those that aren't. Ties go to a link that one cage settles, and then by the chart's
// order.
fn name_slowly(entries: [Entry], chart: Chart) -> Fact? {
  var ranked = List<(Int, Bool, Int, Fact)>()
  for at, link in possible_links {
    for is_there in [true, false] {
      if not is_settled(entries, link, is_there) { continue }
      (is_drawn, is_crossed) = (chart.sketch.has(link), chart.crosses.has(link))
      if (is_drawn and is_there) or (is_crossed and not is_there) { continue }
      group = if is_drawn or is_crossed { 1 } else if is_there { 2 } else { 3 }
      needs_several = not entries.any(entry => is_settled([entry], link, is_there))
      ranked.push((group, needs_several, at, Fact { link, is_there }))
    }
  }

  ranked.min_by(it => (it.0, it.1, it.2)).map(it => it.3)
}

type Nights = List<Night> where 1 <= it.size <= 2

test "a hint is true, names the most urgent link, and has no cage to spare" (
  square: Square,
  nights: Nights,
  marks: [Mark; 30],
  is_careful: Bool,
) {
  set_time_limit(240s)
  hidden = square.hidden_web().web
  var study = Study(square)
  for at, link in possible_links {
    right: Mark = if hidden.has(link) { :drawn } else { :crossed }
    if not is_careful or marks[at] == right { study.set_mark(link, marks[at]) }
  }

  entries = write_up(hidden, nights)
  match find_hint(entries, study.chart()) {
    :nothing(_) => expect name_slowly(entries, study.chart()) is none
    :named(fact, evidence) => {
      expect name_slowly(entries, study.chart()) == fact and hidden.has(fact.link) == fact.is_there
      expect evidence.all(it => entries.has(it)) and fact.is_shown_by(evidence)
      expect evidence.all(spare => not fact.is_shown_by(evidence.filter(it => it != spare)))
    }
  }
}
