// Which links an experiment can show, and the webs that have no others.
import ./cage { Cage, PileSize, max_pile }
import ./cast { Food, Visitor, subsets }
import ./night { guests, left_over, only_doors_decide }
import ./web { Link, Web }

part proofs/fair_web

// A cage, and the pile in it to watch.
pub data Trial { cage: Cage, food: Food }

// No other experiment shows more than these do, since piles don't affect each other, and the
// largest pile has a helping for everyone. Those with the fewest open doors come first.
const trials: List<Trial> = subsets(Visitor.all)
  .sorted_by(doors => doors.size)
  .flat_map(doors => Food.all.map(food => trial_of(doors, food)))

fn trial_of(open_to: [Visitor], food: Food) -> Trial {
  var piles: [PileSize; 4] = [0; 4]
  piles[Int(food)] = max_pile
  Trial { cage: Cage { open_to, piles }, food }
}

pub fn Trial.count(self, web: Web) -> Size { left_over(web, @cage, @food) }

// Whether two webs give the same counts in every cage that could be set.
pub spec fn look_alike(web: Web, other: Web) -> Bool {
  opaque

  every cage: Cage {
    every food: Food { left_over(web, cage, food) == left_over(other, cage, food) }
  }
}

// The simplest experiment whose count at dawn depends on which of two webs is the true one.
pub fn tell_apart(web: Web, other: Web) -> Trial? {
  claim if result is some(trial) { trial.count(web) != trial.count(other) }
  claim (result is none) == look_alike(web, other) by {
    if result is none { trials_are_enough(web, other) }
  }

  trials.first_where(trial => trial.count(web) != trial.count(other))
}

// A web that's fair to hide: without any one of its links, some cage that the player could set up
// would have a different count at dawn.
pub type FairWeb { pub readonly web: Web }
  claim every link in @web.links {
    any trial: Trial { trial.count(@web) != trial.count(@web.without(link)) }
  }
  claim is_fair(@web)

pub spec fn is_fair(web: Web) -> Bool {
  every link in web.links { not look_alike(web, web.without(link)) }
}

// Drops the links that no experiment would miss. They go one at a time, since two links can each
// cover for the other.
pub fn FairWeb.new(draft: Web) -> FairWeb {
  claim every link in result.web.links { draft.has(link) }

  // No link that matters is dropped.
  claim look_alike(result.web, draft)
  claim (result.web == draft) == is_fair(draft)

  var web = draft
  loop {
    invariant look_alike(web, draft)

    // Only an unfair draft loses a link, and it never gets that link back.
    invariant web == draft or (web.links.size < draft.links.size and not is_fair(draft))

    idle = web.links.first_where(link => tell_apart(web, web.without(link)) is none)
      else return FairWeb { web }
    web = web.without(idle)
  }
}

// A visitor who is alone in a cage shows all that it takes.
pub proof fn diets_always_show(web: Web, other: Web) {
  require look_alike(web, other)
  claim every visitor: Visitor {
    every food: Food {
      web.has(:takes(visitor, food)) == other.has(:takes(visitor, food))
    }
  } by {
    alone_in_a_cage(web, visitor, food)
    alone_in_a_cage(other, visitor, food)  // The same cage, under the other web.
  }
}
