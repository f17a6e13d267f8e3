// The night in one cage, told visitor by visitor for the replay.
import ./cage { Cage }
import ./cast { Food, Visitor }
import ./night { Fate, fate_with, fates, guests }
import ./web { Web }

// `scrap` is a position in its pile.
pub data Bite { food: Food, scrap: Int }

pub type Visit = shut_out | scared(by: List<Visitor>) | came(bites: List<Bite>)

pub fn visit_of(web: Web, cage: Cage, visitor: Visitor) -> Visit {
  claim (result is :shut_out) == not cage.admits(visitor)
  claim if result is :scared(bullies) { not bullies.is_empty() }

  if not cage.admits(visitor) { return :shut_out }
  inside = guests(web, cage)
  if not inside.has(visitor) {
    return :scared(inside.filter(it => it.comes_before(visitor) and web.has(:scares(it, visitor))))
  }

  :came(bites_with(web, cage, fate_with(visitor)))
}

// The scraps in a cage that meet one fate.
pub fn bites_with(web: Web, cage: Cage, fate: Fate) -> List<Bite> {
  var bites = List<Bite>()
  for food in Food.all {
    for scrap, its_fate in fates(web, cage, food) {
      if its_fate == fate { bites.push(Bite { food, scrap }) }
    }
  }

  bites
}
