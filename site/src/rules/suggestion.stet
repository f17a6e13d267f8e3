// Three cages to try next, chosen to tell apart as many of the possible webs as they can.
//
// They're worked out from the notebook alone, and so know no more than the player does.
import ./cage { Cage, PileSize }
import ./cast { Food, Visitor, subsets }
import ./census { allows, could_be_hidden, count_fitting_webs, fewer_webs_are_counted, sample_webs }
import ./night { guests, left_over }
import ./notebook { Entry, find_repeat, write_up }
import ./study { Night }
import ./web { Web }

part proofs/suggestion

const sample_size = 200

// Even piles are the easiest to read, so they come first. Only a pile of 12 has a helping for
// everyone, and with those any two possible webs can be told apart.
const trays: List<[PileSize; 4]> = [
  [6, 6, 6, 6], [8, 8, 8, 0], [8, 8, 0, 8], [8, 0, 8, 8], [0, 8, 8, 8], [12, 12, 0, 0],
  [12, 0, 12, 0], [12, 0, 0, 12], [0, 12, 12, 0], [0, 12, 0, 12], [0, 0, 12, 12],
]

// Returns none if only one web is left.
pub fn suggest(entries: [Entry]) -> Night? {
  claim (result is none) == (count_fitting_webs(entries) <= 1)
  claim if result is some(night) {
    any one: Web {
      any other: Web {
        allows(entries, one) and allows(entries, other) and tells_apart(night, one, other)
      }
    }
  }

  if count_fitting_webs(entries) <= 1 { return none }
  webs = sample_webs(entries, sample_size)
  night = choose_cages(entries, webs)

  // The search isn't proved, so its answer is checked by the rules of the night.
  one = webs[0]
  other = webs.first_where(it => tells_apart(night, one, it)) else panic("the cages show nothing")
  if not (is_allowed(entries, one) and is_allowed(entries, other)) { panic("the sample is wrong") }
  night
}

// Whichever web is the hidden one, the page counts fewer possible webs at the next dawn.
pub proof fn a_suggestion_leaves_fewer_webs(
  hidden: Web,
  nights: [Night],
  night: Night,
  later: [Night],
) {
  spec before = write_up(hidden, nights)
  spec after = write_up(hidden, later)

  require suggest(before) == night, later == nights + [night]

  claim count_fitting_webs(after) < count_fitting_webs(before)

  the_next_dawn(hidden, nights, night, later)
  prove every web: Web {
    if allows(before, web) and tells_apart(night, web, hidden) {
      count_fitting_webs(after) < count_fitting_webs(before)
    }
  } by {
    if allows(before, web) and tells_apart(night, web, hidden) {
      fewer_webs_are_counted(before, after, web)
    }
  }
}

fn is_allowed(entries: [Entry], web: Web) -> Bool {
  claim result == allows(entries, web)

  entries.all(entry => entry.fits(web)) and could_be_hidden(web)
}

fn tells_apart(night: Night, one: Web, other: Web) -> Bool {
  night.cages.any(
    cage => Food.all.any(food => left_over(one, cage, food) != left_over(other, cage, food))
  )
}

// A cage, and for each web of the sample, its four counts at dawn as one number.
data Candidate { cage: Cage, outcomes: List<Int> }

// A pile has from 0 to 12 scraps left.
const pile_outcomes = 13
const cage_outcomes = pile_outcomes.pow(4)

// Each cage in turn is the one that leaves the fewest webs confused, given those before it.
fn choose_cages(entries: [Entry], webs: [Web]) -> Night {
  var candidates = subsets(Visitor.all)
    .sorted_by(doors => doors.size)
    .flat_map(doors => candidates_for(doors, webs))
    .filter(it => find_repeat(entries, it.cage) is none)
    // Once the sample is all told apart, the best that's left is a cage that says a lot by itself.
    .sorted_by(it => confusion(it.outcomes))
  var chosen = List<Cage>(), so_far = List.filled(webs.size, 0)
  for _ in 0..3 {
    best = candidates.min_by(it => confusion(joined(so_far, it.outcomes)))
      else panic("there are more cages than five nights can use")
    so_far = joined(so_far, best.outcomes)
    doors = copy best.cage.open_to
    chosen.push(best.cage)
    candidates.retain(it => it.cage.open_to != doors)
  }

  Night { cages: [chosen[0], chosen[1], chosen[2]] }
}

fn candidates_for(open_to: [Visitor], webs: [Web]) -> List<Candidate> {
  appetites = webs.map(web => {
    inside = guests(web, Cage(open_to))
    Food.all.map(food => inside.filter(it => web.has(:takes(it, food))).sum(it => it.helping))
  })

  trays.map(piles => Candidate {
    cage: Cage { open_to, piles },
    outcomes: appetites.map(wanted => outcome_of(piles, wanted)),
  })
}

fn outcome_of(piles: [PileSize; 4], wanted: [Int]) -> Int {
  var outcome = 0
  for at, pile in piles {
    outcome = outcome * pile_outcomes + max(0, pile - wanted[at])
  }

  outcome
}

fn joined(earlier: [Int], outcomes: [Int]) -> List<Int> {
  List.filled_by(earlier.size, at => earlier[at] * cage_outcomes + outcomes[at])
}

// How many pairs of webs have the same outcome.
fn confusion(outcomes: [Int]) -> Int {
  var seen = Map<Int, Int>(), pairs = 0
  for outcome in outcomes {
    edit alike = seen.get_or_insert(outcome, 0)
    pairs += alike
    alike += 1
  }

  pairs
}
