// What happens in one cage between dusk and dawn.
import ./cage { Cage, PileSize }
import ./cast { Food, Visitor }
import ./web { Link, Web }

pub type Fate = eaten(Visitor) | swept | left

// What becomes of a scrap that this visitor takes.
pub fn fate_with(taker: Visitor) -> Fate {
  if taker == :sweeper { :swept } else { :eaten(taker) }
}

// The visitors who get into the cage, in the order that they come. They stay until dawn, so each
// can scare off those who come later. One who was scared off scares nobody.
pub fn guests(web: Web, cage: Cage) -> List<Visitor> {
  claim result == Visitor.all.filter(visitor => result.has(visitor))
  claim every visitor: Visitor {
    result.has(visitor)
      == (cage.admits(visitor) and not any bully: Visitor {
        bully.comes_before(visitor) and result.has(bully) and web.has(:scares(bully, visitor))
      })
  }

  var inside = List<Visitor>()
  for visitor in Visitor.all {
    is_scared = inside.any(bully => web.has(:scares(bully, visitor)))
    if cage.admits(visitor) and not is_scared { inside.push(visitor) }
  }

  inside
}

pub fn takers(web: Web, cage: Cage, food: Food) -> List<Visitor> {
  guests(web, cage).filter(guest => web.has(:takes(guest, food)))
}

// Each taker in turn has a helping, or as much as remains.
fn share_out(size: PileSize, queue: [Visitor]) -> List<Fate> {
  claim result.size == size
  claim result.count(fate => fate == :left) == max(0, size - queue.sum(taker => taker.helping))
  claim every fate in result {
    fate == :left or any taker in queue { fate == fate_with(taker) }
  }

  var fates = List<Fate>()
  for at, taker in queue {
    invariant fates.size == min(size, queue[..at].sum(it => it.helping)) and not fates.has(:left)

    fates.grow_by(min(taker.helping, size - fates.size), fate_with(taker))
  }

  fates.grow_by(size - fates.size, :left)
  fates
}

// The fate of each scrap in one pile, in the order that they're taken.
pub fn fates(web: Web, cage: Cage, food: Food) -> List<Fate> {
  // Every scrap that was set out has exactly one fate.
  claim result.size == cage.pile(food)

  // A scrap only goes to someone who was let in, and who takes that food.
  claim every fate in result {
    match fate {
      :eaten(eater) => eater != :sweeper and cage.admits(eater) and web.has(:takes(eater, food))
      :swept => cage.admits(:sweeper) and web.has(:takes(:sweeper, food))
      :left => true
    }
  }

  share_out(cage.pile(food), takers(web, cage, food))
}

// The count at dawn, which is all that the ecologist gets to see.
pub fn left_over(web: Web, cage: Cage, food: Food) -> Size {
  claim result == max(0, cage.pile(food) - takers(web, cage, food).sum(taker => taker.helping))

  fates(web, cage, food).count(fate => fate == :left)
}

pub proof fn every_scrap_is_counted_once(web: Web, cage: Cage, food: Food) {
  spec pile = fates(web, cage, food)
  spec eaten = pile.count(fate => fate is :eaten(_))
  spec swept = pile.count(fate => fate == :swept)
  claim eaten + swept + left_over(web, cage, food) == cage.pile(food)
}

// Change anything about a visitor who is shut out, and the night in that cage is just the same.
pub proof fn shut_out_means_no_effect(
  web: Web,
  other: Web,
  cage: Cage,
  outsider: Visitor,
  food: Food,
) {
  require not cage.admits(outsider)
  require every link: Link { link.involves(outsider) or web.has(link) == other.has(link) }
  claim guests(web, cage) == guests(other, cage)
  claim fates(web, cage, food) == fates(other, cage, food)

  spec inside = guests(web, cage)
  prove every visitor: Visitor { inside.has(visitor) == guests(other, cage).has(visitor) }
  prove inside == guests(other, cage)
  proof filter_same(inside, it => web.has(:takes(it, food)), it => other.has(:takes(it, food)))
}
