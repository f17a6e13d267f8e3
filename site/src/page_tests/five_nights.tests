// Reads back the page's numbers through a whole study, in which no two cages are set alike.
import test_tabs { css }
import ../rules/cage { Cage, PileSize }
import ../rules/cast { Food, Visitor }
import ../rules/census { count_fitting_webs }
import ../rules/night { fates, left_over }
import ../rules/notebook { write_up }
import ../rules/square { Square }
import ../rules/study { Night, Spot }
import ../rules/web { Web }
import ./helpers { open_study }
import ./studies { set_out, study_after }

with test_tabs

const town = Square { place: :town, number: 1 }
const hidden: Web = town.hidden_web().web

fn set(open_to: [Visitor], piles: [PileSize; 4]) -> Cage { Cage { open_to, piles } }

const nights: List<Night> = [
  Night {
    cages: [
      set([:sweeper, :ants], [3, 7, 2, 12]),
      set([:cats], [5, 4, 1, 8]),
      set([:pigeons], [9, 2, 3, 4]),
    ],
  },
  Night {
    cages: [
      set([:mice, :ants], [7, 8, 5, 3]),
      set([:sweeper], [1, 2, 3, 5]),
      set([], [0, 0, 0, 1]),
    ],
  },
  Night {
    cages: [
      set([:sweeper, :cats, :mice], [4, 11, 0, 9]),
      set([:cats, :pigeons], [5, 4, 7, 6]),
      set([:pigeons, :mice, :ants], [10, 6, 2, 4]),
    ],
  },
  Night {
    cages: [
      set([:sweeper, :pigeons], [8, 1, 2, 7]),
      set([:cats, :ants], [2, 9, 4, 5]),
      set([:ants], [1, 1, 2, 3]),
    ],
  },
  Night {
    cages: [
      set([:cats, :mice], [3, 12, 1, 2]),
      set(Visitor.all, [4, 5, 3, 11]),
      set([:mice], [2, 3, 1, 0]),
    ],
  },
]

fn cages_of(passed: Int) -> List<Cage> { nights[..passed].flat_map(night => night.cages.list()) }

// The cats take no apple here, which only some of the cages show.
const nearly_right: Web = hidden.without(:takes(:cats, :apple))

test "each dawn shows that night's cages, and what is left in them" {
  set_time_limit(120s)
  passed = each(1..=5)
  tab = open_study(study_after(nights[..passed], square: town))
  for spot in Spot.all {
    cage = nights[passed - 1].cage(spot)
    place = "[data-spot={spot.name}]"
    left = Food.all.map(food => left_over(hidden, cage, food))
    expect tab.texts(css("{place} .counts b")) == left.map(it => "{it}")
    expect tab.texts(css("{place} .counts small")) == cage.piles.map(it => "left of {it}")
    expect Food.all.map(food => tab.count(css("{place} .scrap[data-food={food.name}]"))) == left
    expect tab.count(css("{place} .trace")) == cage.scraps() - left.sum()
  }
}

test "the notebook has every count so far, beside what the player's web would have left" {
  set_time_limit(120s)
  tab = open_study(study_after(nights, square: town, sketch: nearly_right))
  cages = cages_of(5)
  for food in Food.all {
    expect tab.texts(css(".count[data-food={food.name}] > span"))
      == cages.map(cage => "{left_over(hidden, cage, food)} of {cage.pile(food)}")
  }

  expect tab.texts(css(".count small")) == ["yours: 8", "yours: 6", "yours: 4", "yours: 2"]
  expect tab.texts(css(".progress dd"))[1] == "11 of 15"
}

test "the notebook sorts by each food's own counts" {
  set_time_limit(120s)
  tab = open_study(study_after(nights, square: town))
  for food in Food.all {
    tab.click(css(".notes th button", text: food.label))
    counts = cages_of(5).map(cage => left_over(hidden, cage, food))
    expect tab.texts(css(".count[data-food={food.name}] b")) == counts.sorted().map(it => "{it}")
  }
}

test "the page says that one web is left just when the whole notebook allows only one" {
  set_time_limit(120s)
  passed = each(1..=5)
  possible = count_fitting_webs(write_up(hidden, nights[..passed]))
  expect possible == [7856, 256, 8, 2, 1][passed - 1]

  tab = open_study(study_after(nights[..passed], square: town, sketch: hidden))
  expect tab.texts(css(".progress dd"))[0] == possible.with_commas()
  expect tab.count(css(".progress div:first-child .success")) == Int(possible == 1)
  expect not tab.has_text(css(".strip p"), "allows only one web")
  tab.click("Present my web")
  expect tab.has_text(css("dialog"), "no other web") == (possible == 1)
}

test "a web that only a later night rules out gets a warning" {
  tab = open_study(study_after(nights, square: town, sketch: hidden.plus(:scares(:cats, :mice))))
  expect tab.texts(css(".progress dd"))[1] == "14 of 15"
  tab.click("Present my web")
  expect tab.has_text(css("dialog"), "It doesn't fit every cage")
}

test "a cage is a repeat of any earlier night's, but not if its scraps are shared differently" {
  var study = study_after(nights[..3], square: town)
  shuffled = set([:cats], [4, 5, 1, 8])
  set_out(edit study, Night { cages: [nights[1].cage(:a), shuffled, nights[0].cage(:b)] })
  expect open_study(study).texts(css(".cage-card small")) == [
    "Same as cage 2A, so nothing new",
    "18 of 24 scraps set out",
    "Same as cage 1B, so nothing new",
  ]
}

test "each night's replay ends with every scrap eaten, swept or left as it really was" {
  set_time_limit(120s)
  tab = open_study(study_after(nights, phase: :presented, square: town))
  for at, night in nights {
    tab.click("Replay night {at + 1}")
    tab.type("Time of night", "100")
    expect tab.texts(css(".tally")) == night.cages.map(cage => {
      all = Food.all.flat_map(food => fates(hidden, cage, food))
      (eaten, swept) = (all.count(it => it is :eaten(_)), all.count(it => it == :swept))
      "{eaten} eaten + {swept} swept + {all.count(it => it == :left)} left = {all.size}"
    })
  }
}

test "one link too few or too many earns no star" {
  set_time_limit(120s)
  sketch = each(nearly_right, hidden.plus(:scares(:cats, :mice)))
  study = study_after(nights[..1], phase: :presented, square: town, sketch: sketch)
  expect open_study(study).attribute(css(".web-panel .stars"), "aria-label") == "0 of 3 stars"
}

test "the exact web on the last night earns one star" {
  study = study_after(nights, phase: :presented, square: town, sketch: hidden)
  expect open_study(study).attribute(css(".web-panel .stars"), "aria-label") == "1 of 3 stars"
}
