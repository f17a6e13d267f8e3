import ./cage { Cage }
import ./night { left_over }
import ./square { Place, Square }
import ./web { Link }

fn observe(hidden: Web, doors: [List<Visitor>]) -> List<Entry> {
  doors.map(open_to => Entry {
    night: 1,
    spot: :a,
    cage: Cage(open_to),
    counts: Food.all.map(food => left_over(hidden, Cage(open_to), food)),
  })
}

// Tries every web in turn, apart from the diets that the caller's entries have settled.
fn count_slowly(hidden: Web, unsettled: Visitor, entries: [Entry]) -> Int {
  settled = hidden.links.filter(link => link is :takes(taker, _) and taker != unsettled)
  open = possible_scares + Food.all.map(food => Link.takes(unsettled, food))
  subsets(open).count(links => {
    guess = Web { links: settled + links }
    entries.all(entry => entry.fits(guess))
      and Visitor.all.count(it => guess.takes_nothing(it)) <= 1
      and FairWeb(guess).web == guess
  })
}

test "the census agrees with trying every web" {
  set_time_limit(120s)
  hidden = Square { place: :city, number: each(1, 2, 3) }.hidden_web().web
  unsettled = each(Visitor.all)
  alone = Visitor.all.filter(it => it != unsettled).map(it => [it].list())
  entries = observe(hidden, alone + [Visitor.all.list(), [:cats, :mice, :ants]])
  expect count_fitting_webs(entries) == count_slowly(hidden, unsettled, entries)
}

test "once every door has been tried, one web is left" {
  set_time_limit(120s)
  hidden = Square { place: each(Place.all), number: each(1..9) }.hidden_web().web
  expect count_fitting_webs(observe(hidden, subsets(Visitor.all))) == 1
}

test "an empty notebook rules out no web" {
  // Each visitor has 15 diets that aren't empty, and there are 1,024 sets of scares.
  var expected = 15.pow(5) * 1024
  for loiterer in Visitor.all {
    diets = Visitor.all.filter(it => it != loiterer).map(it => Link.takes(it, :bread))
    fair = subsets(possible_scares)
      .count(scares => FairWeb(Web { links: diets + scares }).web.links == diets + scares)
    expected += 15.pow(4) * fair
  }

  expect count_fitting_webs([]) == expected
}

test "a web with a link that no cage would show couldn't be hidden" {
  fed = Web { links: [Visitor.sweeper, :cats, :pigeons, :mice].map(it => Link.takes(it, :bread)) }
  expect could_be_hidden(fed) and could_be_hidden(fed.plus(:scares(:cats, :mice)))
  expect not could_be_hidden(fed.plus(:scares(:cats, :ants)))
  expect not could_be_hidden(fed.without(:takes(:cats, :bread)))
}
