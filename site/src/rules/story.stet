// The night in one cage, told visitor by visitor for the replay.
import ./cage { Cage }
import ./cast { Food, Visitor }
import ./night { Fate, fate_with, fates, guests, share }
import ./web { Web }

// `scrap` is a position in its pile.
pub data Bite { food: Food, scrap: Int }

pub type Visit = shut_out | scared(by: List<Visitor>) | came(bites: List<Bite>)

pub fn visit_of(web: Web, cage: Cage, visitor: Visitor) -> Visit {
  claim (result is :shut_out) == not cage.admits(visitor)
  claim if result is :scared(bullies) { not bullies.is_empty() }
  claim (result is :came(_)) == guests(web, cage).has(visitor)
  claim if result is :scared(bullies) {
    every it: Visitor {
      bullies.has(it)
        == (guests(web, cage).has(it)
          and it.comes_before(visitor)
          and web.has(:scares(it, visitor)))
    }
  }

  // The replay's log adds up a visitor's bites, and they come to its share of each pile.
  claim if result is :came(bites) {
    every food: Food {
      bites.count(bite => bite.food == food) == share(web, cage, food, visitor)
    }
  }

  if not cage.admits(visitor) { return :shut_out }
  inside = guests(web, cage)
  if not inside.has(visitor) {
    return :scared(inside.filter(it => it.comes_before(visitor) and web.has(:scares(it, visitor))))
  }

  :came(bites_with(web, cage, fate_with(visitor)))
}

// The scraps in a cage that meet one fate.
pub fn bites_with(web: Web, cage: Cage, fate: Fate) -> List<Bite> {
  claim every food: Food {
    result.count(bite => bite.food == food) == fates(web, cage, food).count(it => it == fate)
  }

  var bites = List<Bite>()
  for at, food in Food.all {
    invariant every other: Food {
      bites.count(bite => bite.food == other)
        == if Int(other) < at { fates(web, cage, other).count(it => it == fate) } else { 0 }
    }

    spec before = bites
    for scrap, its_fate in fates(web, cage, food) {
      invariant every other: Food {
        bites.count(bite => bite.food == other) - before.count(bite => bite.food == other)
          == if other == food { fates(web, cage, food)[..scrap].count(it => it == fate) } else { 0 }
      }

      if its_fate == fate { bites.push(Bite { food, scrap }) }
    }
  }

  bites
}
