// The steps by which night.stet's claims are proved.
part of night

pub spec fn is_in_order(queue: [Visitor]) -> Bool {
  every later in 0..queue.size {
    every earlier in 0..later { Int(queue[earlier]) < Int(queue[later]) }
  }
}

spec fn helping_if_before(it: Visitor, visitor: Visitor) -> Int {
  if Int(it) < Int(visitor) { it.helping } else { 0 }
}

spec fn helpings_before(queue: [Visitor], visitor: Visitor) -> Int {
  queue.sum(it => helping_if_before(it, visitor))
}

// A visitor's share, in terms of the queue for one pile.
spec fn served(size: Int, queue: [Visitor], visitor: Visitor) -> Int {
  if not queue.has(visitor) { return 0 }
  min(visitor.helping, max(0, size - helpings_before(queue, visitor)))
}

proof fn takers_are_those_who_want(web: Web, cage: Cage, food: Food, weight: fn(Visitor) -> Int) {
  claim takers(web, cage, food).sum(weight)
    == Visitor.all.sum(it => if wanted(web, cage, food, it) > 0 { weight(it) } else { 0 })

  spec queue = takers(web, cage, food)
  prove every it: Visitor { (wanted(web, cage, food, it) > 0) == queue.has(it) }
  sum_in_order(queue, weight)
}

pub proof fn sum_in_order(queue: [Visitor], weight: fn(Visitor) -> Int) {
  require is_in_order(queue)
  claim queue.sum(weight) == Visitor.all.sum(it => if queue.has(it) { weight(it) } else { 0 })

  if queue.last() is some(last) {
    spec rest = queue[..queue.size - 1]
    sum_in_order(rest, weight)

    // The two sums differ by the last visitor's term alone.
    sum_differs_at(
      Visitor.all,
      Int(last),
      it => if queue.has(it) { weight(it) } else { 0 },
      it => if rest.has(it) { weight(it) } else { 0 },
    )
  }
}

proof fn served_a_share(web: Web, cage: Cage, food: Food, visitor: Visitor) {
  claim served(cage.pile(food), takers(web, cage, food), visitor) == share(web, cage, food, visitor)

  takers_are_those_who_want(web, cage, food, it => helping_if_before(it, visitor))
  prove takers(web, cage, food).has(visitor) == (wanted(web, cage, food, visitor) > 0)
}
