// How many webs could still be the hidden one, given the notebook, and what they agree on.
//
// There are a billion webs, which is too many to try one by one. But once the scares are chosen,
// the guests in each cage are known, and each food's takers can be chosen by themselves.
import random
import ./cage { Cage, PileSize }
import ./cast { Food, Visitor, adds_one_bit, has_bit, is_choice, subsets }
import ./fair_web { FairWeb, diets_always_show, is_fair, look_alike }
import ./night { guests, is_in_order, left_over, sum_in_order, wanted }
import ./notebook { Entry }
import ./web { Link, Web, possible_links, possible_scares }

part proofs/census
part proofs/fairness
part proofs/fewer
part proofs/numbering
part proofs/one_left
part proofs/settling

// A set of visitors, with a bit for each.
type Group = Int where 0 <= it < 32

const everyone: Group = 31

spec fn includes(group: Int, visitor: Visitor) -> Bool { has_bit(group, Int(visitor)) }

// How much of one pile each group takes.
const appetites: List<Int> =
  subsets(Visitor.all).map(group => group.sum(visitor => visitor.helping))

fn group_of(visitors: [Visitor]) -> Group {
  proved require is_in_order(visitors)
  claim every it: Visitor { includes(result, it) == visitors.has(it) }

  proof sum_in_order(visitors, visitor => 1 << Int(visitor))
  visitors.sum(visitor => 1 << Int(visitor))
}

// The two rules that the player is told about every hidden web.
pub fn could_be_hidden(guess: Web) -> Bool {
  claim result == (is_fair(guess) and guess.has_at_most_one_loiterer())

  FairWeb(guess).web == guess and Visitor.all.count(visitor => guess.takes_nothing(visitor)) <= 1
}

// Whether a web could be hidden, and would have given these counts.
pub spec fn allows(entries: [Entry], web: Web) -> Bool {
  opaque

  is_fair(web) and web.has_at_most_one_loiterer() and every entry in entries {
    every food: Food { left_over(web, entry.cage, food) == entry.left(food) }
  }
}

// To count webs, each is known by five numbers: one with a bit for each scare, and for each food,
// one with a bit for each taker. `diets` may stop short, and then leaves the later foods open.
spec fn has_numbers(web: Web, scares: Int, diets: [Int]) -> Bool {
  opaque

  has_scares(web, scares) and every food: Food {
    Int(food) >= diets.size or has_takers(web, food, diets[Int(food)])
  }
}

spec fn has_only_possible_links(web: Web) -> Bool {
  every link in web.links { link.is_possible() }
}

spec fn has_scares(web: Web, number: Int) -> Bool {
  has_only_possible_links(web)
    and every bit, link in possible_scares { web.has(link) == has_bit(number, bit) }
}

spec fn has_takers(web: Web, food: Food, takers: Int) -> Bool {
  every it: Visitor { web.has(:takes(it, food)) == includes(takers, it) }
}

// Tries every web that starts with these numbers, one by one.
spec fn count_allowed(entries: [Entry], scares: Int, diets: [Int], foods_left: Int) -> Int {
  opaque

  decreases foods_left

  if foods_left <= 0 {
    return Int(any web: Web { has_numbers(web, scares, diets) and allows(entries, web) })
  }

  range_list(0, 32).sum(takers => count_allowed(entries, scares, diets + [takers], foods_left - 1))
}

// Counts the webs that the notebook allows.
pub fn count_fitting_webs(entries: [Entry]) -> Int {
  claim result == range_list(0, 1024).sum(scares => count_allowed(entries, scares, [], 4))

  var total = 0
  for number, links in subsets(possible_scares) {
    scares = Web { links }
    proof one_set_of_scares(entries, scares, number)
    total += count_with_scares(scares, entries)
  }

  total
}

// When the page says that only one web is left, there's no other.
pub proof fn no_web_goes_uncounted(entries: [Entry], one: Web, other: Web) {
  require allows(entries, one), allows(entries, other)
  claim count_fitting_webs(entries) >= 1
  claim if count_fitting_webs(entries) == 1 {
    every link: Link { one.has(link) == other.has(link) }
  }

  both_are_in_the_total(entries, one, other)
}

// If later cages rule out any web, the count falls.
pub proof fn fewer_webs_are_counted(before: [Entry], after: [Entry], lost: Web) {
  require every web: Web { allows(before, web) or not allows(after, web) }
  require allows(before, lost), not allows(after, lost)
  claim count_fitting_webs(after) < count_fitting_webs(before)

  fewer_in_the_total(before, after, lost)
}

// Whether a link is in every web that the notebook allows, or else in none of them.
pub spec fn settles(entries: [Entry], link: Link, is_there: Bool) -> Bool {
  opaque

  every web: Web { not allows(entries, web) or web.has(link) == is_there }
}

// Looks for a web that has the link the other way, and stops at the first.
pub fn is_settled(entries: [Entry], link: Link, is_there: Bool) -> Bool {
  claim result == settles(entries, link, is_there)

  supposed = match link {
    :takes(taker, food) => entries + [supposing(taker, food, not is_there)]
    :scares(_, _) => entries.list()
  }

  for number in 0..1024 {
    invariant every earlier in 0..number { not is_refuted(entries, link, is_there, earlier) }

    scares = scares_numbered(number)
    proof refuted_just_if_counted(entries, supposed, link, is_there, scares, number)
    if link is :scares(_, _) and scares.has(link) == is_there { continue }
    if count_with_scares(scares, supposed) > 0 { return false }
  }

  proof settled_unless_refuted(entries, link, is_there)
  true
}

// Up to `size` different webs that the notebook allows, and always the same ones. They're all lined
// up and cut into equal stretches, and one is taken from each.
pub fn sample_webs(entries: [Entry], size: Size) -> List<Web> {
  counts = List.filled_by(1024, number => count_with_scares(scares_numbered(number), entries))
  total = counts.sum()
  stretches = min(size, total)

  // Taking the first of each stretch could fall in step with the order of the webs.
  var rng = random.new(0), webs = List<Web>(), number = 0, passed = 0
  for stretch in 0..stretches {
    (from, to) = (total * stretch / stretches, total * (stretch + 1) / stretches)
    rank = from + rng.below(to - from)
    while rank >= passed + counts[number] {
      passed += counts[number]
      number += 1
    }

    webs.push(web_at(entries, scares_numbered(number), rank - passed))
  }

  webs
}

// Of the allowed webs with these scares, those that have a link come before those that don't.
fn web_at(entries: [Entry], scares: Web, rank: Int) -> Web {
  var web = scares, supposed = entries.list(), ahead = rank
  for taker in Visitor.all {
    for food in Food.all {
      supposed.push(supposing(taker, food, true))
      with_it = count_with_scares(scares, supposed)
      if ahead < with_it {
        web.links.push(:takes(taker, food))
      } else {
        ahead -= with_it
        supposed[supposed.size - 1] = supposing(taker, food, false)
      }
    }
  }

  web
}

// An imagined cage, which just those webs fit in which the visitor takes the food, or doesn't.
fn supposing(taker: Visitor, food: Food, is_there: Bool) -> Entry {
  claim every web: Web {
    result.fits(web) == (web.has(:takes(taker, food)) == is_there)
  } by {
    one_scrap_shows_a_diet(web, result.cage, taker, food)
  }

  var piles: [PileSize; 4] = [0; 4], counts: List<Size> = [0, 0, 0, 0]
  piles[Int(food)] = 1
  counts[Int(food)] = Int(not is_there)
  Entry { night: 0, spot: :a, cage: Cage { open_to: [taker], piles }, counts }
}

fn scares_numbered(number: Int) -> Web {
  claim has_scares(result, number)

  var links = List<Link>()
  for bit, link in possible_scares {
    if (number >> bit) & 1 == 1 { links.push(link) }
  }

  Web { links }
}

fn count_with_scares(scares: Web, entries: [Entry]) -> Int {
  claim result == endings(entries, scares, 0, 0)

  crowds = entries.map(entry => group_of(guests(scares, entry.cage)))
  prove are_crowds(crowds, entries, scares)

  // A hint tries many notebooks that no web fits, and this is the quick way to find that out.
  if Food.all.first_where(it => not can_be_explained(it, entries, crowds)) is some(food) {
    proof no_way_past(food, entries, crowds, scares, 0, 0)
    return 0
  }

  // ways[fed] counts the diets so far in which just that group takes something.
  var ways = [0; 32]
  ways[0] = 1
  proof at_the_start(ways, entries, scares)
  for at, food in Food.all {
    invariant worth(ways, entries, scares, at) == endings(entries, scares, 0, 0)

    var next = [0; 32]
    for takers in 0..32 {
      invariant worth(next, entries, scares, at + 1)
        == worth_with_takers(ways, 32, entries, scares, at, takers)

      proof explains_means_suits(takers, food, entries, crowds, scares)
      if not explains(takers, food, entries, crowds) { continue }
      for fed in 0..32 {
        invariant worth(next, entries, scares, at + 1)
          == worth_with_takers(ways, 32, entries, scares, at, takers)
            + weigh(ways, fed, entries, scares, at + 1, takers)

        spec before = next
        next[fed | takers] += ways[fed]
        proof one_more_way(before, next, fed | takers, entries, scares, at + 1)
      }
    }

    proof all_takers_tried(ways, 32, entries, scares, at)
    ways = next
  }

  proof at_the_end(ways, entries, scares)
  count_fair(ways, scares)
}

// Of all the diets, those in which everyone is fed, or everyone but one who can loiter.
fn count_fair(ways: [Int; 32], scares: Web) -> Int {
  claim result
    == ways[31] + Visitor.all.sum(it => if shows_through_others(scares, it) {
      ways[31 - (1 << Int(it))]
    } else {
      0
    })

  loiterers = Visitor.all.filter(visitor => can_loiter(scares, visitor))
  prove every it: Visitor { loiterers.has(it) == shows_through_others(scares, it) }
  prove every it: Visitor { group_of([it]) == 1 << Int(it) }
  proof sum_in_order(loiterers, loiterer => ways[everyone - group_of([loiterer])])
  ways[everyone] + loiterers.sum(loiterer => ways[everyone - group_of([loiterer])])
}

fn can_be_explained(food: Food, entries: [Entry], crowds: [Group]) -> Bool {
  proved require crowds.size == entries.size
  claim result == any takers in 0..32 { explains(takers, food, entries, crowds) }

  for takers in 0..32 {
    if explains(takers, food, entries, crowds) { return true }
  }

  false
}

fn explains(takers: Group, food: Food, entries: [Entry], crowds: [Group]) -> Bool {
  proved require crowds.size == entries.size
  claim result == every at, entry in entries {
    entry.left(food) == max(0, entry.cage.pile(food) - appetites[takers & crowds[at]])
  }

  for at, entry in entries {
    if entry.gone(food) != min(entry.cage.pile(food), appetites[takers & crowds[at]]) {
      return false
    }
  }

  true
}

// A scare of someone who takes nothing only shows if it frees a third visitor, whom the bully
// doesn't scare as well.
fn can_loiter(scares: Web, loiterer: Visitor) -> Bool {
  claim result == shows_through_others(scares, loiterer)

  bullies = Visitor.all.filter(bully => scares.has(:scares(bully, loiterer)))
  victims = Visitor.all.filter(victim => scares.has(:scares(loiterer, victim)))
  bullies.all(bully => victims.any(victim => not scares.has(:scares(bully, victim))))
}

// The census never tries a cage to see if a web is fair. This shows that it needn't.
pub proof fn only_a_loiterer_can_be_unfair(web: Web) {
  claim could_be_hidden(web)
    == (has_only_possible_links(web)
      and web.has_at_most_one_loiterer()
      and every it: Visitor { not web.takes_nothing(it) or can_loiter(web, it) })

  if is_fair(web) { fair_links_are_possible(web) }
  if has_only_possible_links(web) and web.has_at_most_one_loiterer() { when_a_web_is_fair(web) }
}
