// The squares that can be studied. A square's kind and number decide its hidden web.
import json { Json }
import random { Rng }
import ./cage { Cage }
import ./cast { Food, Visitor }
import ./census { could_be_hidden }
import ./fair_web { FairWeb, diets_always_show }
import ./night { left_over }
import ./web { Link, Web, possible_diets, possible_scares }

// A loiterer is an animal that takes nothing, and so can only be found by whom it scares.
pub table Place | label: Str      | extra_diets: Size | scares: Size | has_loiterer: Bool {
  village       | "Village green" | 3                 | 2            | false
  town          | "Market town"   | 5                 | 4            | false
  city          | "Old city"      | 6                 | 5            | true
}

pub Place is Json

pub const max_number = 999

pub type SquareNumber = Int where 1 <= it <= max_number, "Choose a number from 1 to 999."

pub data Square { place: Place, number: SquareNumber }
pub Square is Json

pub fn Square.title(self) -> Text { "{@place.label} no. {@number}" }

// With every door open, shutting one visitor out leaves less of some food, and not more.
spec fn has_backward_effect(web: Web) -> Bool {
  any outsider: Visitor {
    any food: Food {
      left_over(web, Cage(Visitor.all.filter(it => it != outsider)), food)
        < left_over(web, Cage(Visitor.all), food)
    }
  }
}

// Saved games and friends' numbers rely on this giving the same web for good.
pub fn Square.hidden_web(self) -> FairWeb {
  claim has_backward_effect(result.web)
  claim every food: Food {
    any visitor: Visitor { result.web.has(:takes(visitor, food)) }
  }

  claim every visitor: Visitor {
    any link in result.web.links { link.involves(visitor) }
  }

  // The player is told this, and the count of possible webs relies on it.
  claim could_be_hidden(result.web)

  var rng = random.stream(@number, Int(@place))
  loop {
    draft = draft_web(@place, edit rng)
    fair = FairWeb(draft)
    proof diets_always_show(fair.web, draft)
    prove every it: Visitor { fair.web.takes_nothing(it) == draft.takes_nothing(it) }
    if is_worth_studying(fair.web) { return fair }
  }
}

fn draft_web(place: Place, edit rng: Rng) -> Web {
  claim result.has_at_most_one_loiterer()

  loiterer: Visitor? = if place.has_loiterer {
    rng.choice([Visitor.cats, :pigeons, :mice])
  } else {
    none
  }

  var web = Web { links: rng.sample(possible_scares, place.scares) }
  for at, visitor in Visitor.all {
    invariant every it: Visitor { Int(it) >= at or it == loiterer or not web.takes_nothing(it) }

    if visitor != loiterer {
      web = web.plus(:takes(visitor, Food.all[rng.below(Food.all.size)]))
    }
  }

  spare = possible_diets.filter(
    link => not web.has(link) and not (loiterer is some(it) and link.involves(it))
  )
  spec fed = web
  draft = Web { links: web.links + rng.sample(spare, place.extra_diets) }
  prove every link: Link { not fed.has(link) or draft.has(link) }
  prove every it: Visitor { it == loiterer or not draft.takes_nothing(it) }
  draft
}

fn is_worth_studying(web: Web) -> Bool {
  Visitor.all.all(visitor => web.links.any(link => link.involves(visitor)))
    and Food.all.all(food => Visitor.all.any(visitor => web.has(:takes(visitor, food))))
    and Visitor.all.any(visitor => runs_backward(web, visitor))
}

// Whether shutting just this visitor out of an open cage leaves less of some food.
fn runs_backward(web: Web, outsider: Visitor) -> Bool {
  open = Cage(Visitor.all)
  fenced = Cage(Visitor.all.filter(visitor => visitor != outsider))
  Food.all.any(food => left_over(web, fenced, food) < left_over(web, open, food))
}
