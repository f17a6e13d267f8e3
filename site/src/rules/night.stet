// What happens in one cage between dusk and dawn.
import ./cage { Cage, PileSize }
import ./cast { Food, Visitor }
import ./web { Link, Web }

part proofs/night

pub type Fate = eaten(Visitor) | swept | left

// What becomes of a scrap that this visitor takes.
pub fn fate_with(taker: Visitor) -> Fate {
  claim result != :left and (result == :swept) == (taker == :sweeper)
  claim if result is :eaten(eater) { eater == taker }

  if taker == :sweeper { :swept } else { :eaten(taker) }
}

// The visitors who get into the cage, in the order that they come. They stay until dawn, so each
// can scare off those who come later. One who was scared off scares nobody.
pub fn guests(web: Web, cage: Cage) -> List<Visitor> {
  claim result == Visitor.all.filter(visitor => result.has(visitor))
  claim every visitor: Visitor {
    result.has(visitor)
      == (cage.admits(visitor) and not any bully: Visitor {
        bully.comes_before(visitor) and result.has(bully) and web.has(:scares(bully, visitor))
      })
  }

  var inside = List<Visitor>()
  for visitor in Visitor.all {
    is_scared = inside.any(bully => web.has(:scares(bully, visitor)))
    if cage.admits(visitor) and not is_scared { inside.push(visitor) }
  }

  inside
}

pub fn takers(web: Web, cage: Cage, food: Food) -> List<Visitor> {
  claim is_in_order(result)

  guests(web, cage).filter(guest => web.has(:takes(guest, food)))
}

// How much a visitor would take of a pile that had enough for everyone.
pub spec fn wanted(web: Web, cage: Cage, food: Food, visitor: Visitor) -> Int {
  opaque

  claim result == 0 or result == visitor.helping

  if guests(web, cage).has(visitor) and web.has(:takes(visitor, food)) {
    visitor.helping
  } else {
    0
  }
}

// First come, first served: a visitor gets what it wants, out of what the earlier ones didn't want.
pub spec fn share(web: Web, cage: Cage, food: Food, visitor: Visitor) -> Int {
  ahead =
    Visitor.all.sum(it => if Int(it) < Int(visitor) { wanted(web, cage, food, it) } else { 0 })
  min(wanted(web, cage, food, visitor), max(0, cage.pile(food) - ahead))
}

// Each taker in turn has a helping, or as much as remains.
fn share_out(size: PileSize, queue: [Visitor]) -> List<Fate> {
  proved require is_in_order(queue)
  claim result.size == size
  claim every visitor: Visitor {
    result.count(fate => fate == fate_with(visitor)) == served(size, queue, visitor)
  }

  claim result.count(fate => fate == :left) == max(0, size - queue.sum(taker => taker.helping))
  claim every fate in result {
    fate == :left or any taker in queue { fate == fate_with(taker) }
  }

  var fates = List<Fate>()
  for at, taker in queue {
    invariant fates.size == min(size, queue[..at].sum(it => it.helping)) and not fates.has(:left)
    invariant every visitor: Visitor {
      fates.count(fate => fate == fate_with(visitor)) == served(size, queue[..at], visitor)
    }

    prove helpings_before(queue[..at], taker) == queue[..at].sum(it => it.helping)
    prove every visitor in queue[..at + 1] {
      helpings_before(queue[..at + 1], visitor) == helpings_before(queue[..at], visitor)
    }

    fates.grow_by(min(taker.helping, size - fates.size), fate_with(taker))
  }

  fates.grow_by(size - fates.size, :left)
  fates
}

// The fate of each scrap in one pile, in the order that they're taken.
pub fn fates(web: Web, cage: Cage, food: Food) -> List<Fate> {
  // Every scrap that was set out has exactly one fate.
  claim result.size == cage.pile(food)

  // A scrap only goes to someone who was let in, and who takes that food.
  claim every fate in result {
    match fate {
      :eaten(eater) => eater != :sweeper and cage.admits(eater) and web.has(:takes(eater, food))
      :swept => cage.admits(:sweeper) and web.has(:takes(:sweeper, food))
      :left => true
    }
  }

  // Each visitor gets just its share.
  claim every visitor: Visitor {
    result.count(fate => fate == fate_with(visitor)) == share(web, cage, food, visitor)
  } by {
    served_a_share(web, cage, food, visitor)
  }

  share_out(cage.pile(food), takers(web, cage, food))
}

// The count at dawn, which is all that the ecologist gets to see.
pub fn left_over(web: Web, cage: Cage, food: Food) -> Size {
  claim result == max(0, cage.pile(food) - takers(web, cage, food).sum(taker => taker.helping))
  claim result == max(0, cage.pile(food) - Visitor.all.sum(it => wanted(web, cage, food, it)))

  proof takers_are_those_who_want(web, cage, food, taker => taker.helping)
  fates(web, cage, food).count(fate => fate == :left)
}

pub proof fn every_scrap_is_counted_once(web: Web, cage: Cage, food: Food) {
  spec pile = fates(web, cage, food)
  spec eaten = pile.count(fate => fate is :eaten(_))
  spec swept = pile.count(fate => fate == :swept)
  claim eaten + swept + left_over(web, cage, food) == cage.pile(food)
}

// Change anything about a visitor who is shut out, and the night in that cage is just the same.
pub proof fn shut_out_means_no_effect(
  web: Web,
  other: Web,
  cage: Cage,
  outsider: Visitor,
  food: Food,
) {
  require not cage.admits(outsider)
  require every link: Link { link.involves(outsider) or web.has(link) == other.has(link) }
  claim guests(web, cage) == guests(other, cage)
  claim fates(web, cage, food) == fates(other, cage, food)

  spec inside = guests(web, cage)
  prove every visitor: Visitor { inside.has(visitor) == guests(other, cage).has(visitor) }
  prove inside == guests(other, cage)
  proof filter_same(inside, it => web.has(:takes(it, food)), it => other.has(:takes(it, food)))
}

// How much is wanted of a pile depends on the doors alone.
pub proof fn only_doors_decide(web: Web, cage: Cage, other: Cage, food: Food) {
  require every it: Visitor { cage.admits(it) == other.admits(it) }
  claim every it: Visitor { wanted(web, cage, food, it) == wanted(web, other, food, it) }

  prove every it: Visitor { guests(web, cage).has(it) == guests(web, other).has(it) }
}
