import ./cage { Cage }
import ./night { left_over }
import ./square { Place, Square }
import ./web { Link }

fn observe_cages(hidden: Web, cages: [Cage]) -> List<Entry> {
  cages.map(cage => Entry {
    night: 1,
    spot: :a,
    cage,
    counts: Food.all.map(food => left_over(hidden, cage, food)),
  })
}

fn observe(hidden: Web, doors: [List<Visitor>]) -> List<Entry> {
  observe_cages(hidden, doors.map(open_to => Cage(open_to)))
}

// Tries every web in turn, apart from the diets that the caller's entries have settled.
fn list_slowly(hidden: Web, unsettled: Visitor, entries: [Entry]) -> List<Web> {
  settled = hidden.links.filter(link => link is :takes(taker, _) and taker != unsettled)
  open = possible_scares + Food.all.map(food => Link.takes(unsettled, food))
  subsets(open).map(links => Web { links: settled + links }).filter(guess => {
    entries.all(entry => entry.fits(guess))
      and Visitor.all.count(it => guess.takes_nothing(it)) <= 1
      and FairWeb(guess).web == guess
  })
}

test "the census agrees with trying every web" {
  set_time_limit(120s)
  hidden = Square { place: :city, number: each(1, 2, 3) }.hidden_web().web
  unsettled = each(Visitor.all)
  alone = Visitor.all.filter(it => it != unsettled).map(it => [it].list())
  entries = observe(hidden, alone + [Visitor.all.list(), [:cats, :mice, :ants]])
  expect count_fitting_webs(entries) == list_slowly(hidden, unsettled, entries).size
}

test "the census agrees with trying every web when piles are large, small or missing" {
  set_time_limit(120s)
  hidden = Square { place: each(:town, :city), number: 1 }.hidden_web().web
  unsettled = each(Visitor.all)
  alone = Visitor.all.filter(it => it != unsettled).map(it => Cage([it]))
  uneven = [
    Cage { open_to: Visitor.all, piles: [12, 0, 1, 11] },
    Cage { open_to: [:cats, :pigeons, :mice, :ants], piles: [7, 9, 3, 2] },
    Cage { open_to: [:sweeper, :mice, :ants], piles: [4, 5, 8, 7] },
  ]
  entries = observe_cages(hidden, alone + uneven)
  expect count_fitting_webs(entries) == list_slowly(hidden, unsettled, entries).size
}

test "a link is settled just when trying every web finds none that has it the other way" {
  set_time_limit(120s)
  hidden = Square { place: each(:town, :city), number: 2 }.hidden_web().web
  unsettled = each(Visitor.all)
  alone = Visitor.all.filter(it => it != unsettled).map(it => Cage([it]))
  entries = observe_cages(hidden, alone + [Cage { open_to: Visitor.all, piles: [9, 0, 4, 11] }])
  possible = list_slowly(hidden, unsettled, entries)
  for link in possible_links {
    for is_there in [true, false] {
      expect is_settled(entries, link, is_there) == possible.all(web => web.has(link) == is_there)
    }
  }
}

test "a visitor who takes nothing shows that each of the others takes something" {
  hidden = Web { links: [:takes(:mice, :apple)] }
  entries = observe_cages(hidden, [Cage([:ants]), Cage { open_to: [:mice], piles: [1, 1, 1, 0] }])
  expect is_settled(entries, :takes(:mice, :apple), true)
  expect not is_settled(entries[1..], :takes(:mice, :apple), true)

  // No cage could show that the ants were scared.
  expect is_settled(entries[..1], :scares(:cats, :ants), false)
}

test "a sample has different webs that are all possible, and as many as it can" {
  set_time_limit(120s)
  hidden = Square { place: each(Place.all), number: 216 }.hidden_web().web
  doors: List<List<Visitor>> = [
    Visitor.all,
    [:sweeper, :pigeons, :mice, :ants],
    [:mice],
    [:cats, :ants],
  ]
  entries = observe(hidden, doors[..each(0..=4)])
  webs = sample_webs(entries, 50)
  expect webs.size == min(50, count_fitting_webs(entries))
  expect Set.of(webs.map(web => possible_links.map(link => web.has(link)))).size == webs.size
  expect webs.all(web => could_be_hidden(web) and entries.all(entry => entry.fits(web)))
}

test "in a sample of all the webs, each link is there about half the time" {
  webs = sample_webs([], 200)
  expect possible_links.all(link => 70 < webs.count(web => web.has(link)) < 130)
}

test "a large pile shows a latecomer whom an empty plate would hide" {
  feast = Web { links: Visitor.all.map(it => Link.takes(it, :bread)) }
  counts = [0, 6, 11, 12].map(size => {
    cage = Cage { open_to: Visitor.all, piles: [size, 0, 0, 0] }
    count_fitting_webs(observe_cages(feast, [cage]))
  })

  expect counts[0] == count_fitting_webs([]) and counts[0] > counts[1] > counts[2] > counts[3]

  // All five took bread, so nobody was scared, and the other 15 links could be anything.
  expect counts[3] == 2.pow(15)
}

test "the hidden web is never ruled out" (square: Square, cages: [Cage; 3]) {
  set_time_limit(120s)
  expect count_fitting_webs(observe_cages(square.hidden_web().web, cages)) >= 1
}

test "once every door has been tried, one web is left" {
  set_time_limit(120s)
  hidden = Square { place: each(Place.all), number: each(1..9) }.hidden_web().web
  expect count_fitting_webs(observe(hidden, subsets(Visitor.all))) == 1
}

test "an empty notebook rules out no web" {
  // Each visitor has 15 diets that aren't empty, and there are 1,024 sets of scares.
  var expected = 15.pow(5) * 1024
  for loiterer in Visitor.all {
    diets = Visitor.all.filter(it => it != loiterer).map(it => Link.takes(it, :bread))
    fair = subsets(possible_scares)
      .count(scares => FairWeb(Web { links: diets + scares }).web.links == diets + scares)
    expected += 15.pow(4) * fair
  }

  expect count_fitting_webs([]) == expected
}

test "a web with a link that no cage would show couldn't be hidden" {
  fed = Web { links: [Visitor.sweeper, :cats, :pigeons, :mice].map(it => Link.takes(it, :bread)) }
  expect could_be_hidden(fed) and could_be_hidden(fed.plus(:scares(:cats, :mice)))
  expect not could_be_hidden(fed.plus(:scares(:cats, :ants)))
  expect not could_be_hidden(fed.without(:takes(:cats, :bread)))
}
