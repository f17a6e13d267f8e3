// Why counting one food at a time gives the number of webs.
part of census

// How much of one pile these takers want, of those who get into this cage.
spec fn appetite(scares: Web, cage: Cage, takers: Int) -> Int {
  Visitor.all.sum(it => if guests(scares, cage).has(it) and includes(takers, it) {
    it.helping
  } else {
    0
  })
}

// Whether a food's counts are as they would be with these scares and these takers.
spec fn suits(entries: [Entry], scares: Web, food: Food, takers: Int) -> Bool {
  opaque

  every entry in entries {
    entry.left(food) == max(0, entry.cage.pile(food) - appetite(scares, entry.cage, takers))
  }
}

spec fn is_fed_enough(scares: Web, fed: Int) -> Bool {
  opaque

  fed == 31 or any it: Visitor {
    fed == 31 - (1 << Int(it)) and shows_through_others(scares, it)
  }
}

// The ways to choose takers for the foods from `at` on, when `fed` take one of the earlier foods.
spec fn endings(entries: [Entry], scares: Web, at: Int, fed: Int) -> Int {
  opaque

  require 0 <= at <= 4, 0 <= fed < 32
  decreases 4 - at

  if at == 4 { return Int(is_fed_enough(scares, fed)) }
  range_list(0, 32).sum(takers => if suits(entries, scares, Food.all[at], takers) {
    endings(entries, scares, at + 1, fed | takers)
  } else {
    0
  })
}

// What the first `size` of the ways are worth, once these takers are added to each.
spec fn weigh(ways: [Int], size: Int, entries: [Entry], scares: Web, at: Int, takers: Int) -> Int {
  require ways.size == 32, 0 <= size <= 32, 0 <= at <= 4, 0 <= takers < 32
  decreases size

  if size == 0 { return 0 }
  weigh(ways, size - 1, entries, scares, at, takers)
    + ways[size - 1] * endings(entries, scares, at, (size - 1) | takers)
}

// How many webs the diets so far can be finished into.
spec fn worth(ways: [Int], entries: [Entry], scares: Web, at: Int) -> Int {
  opaque

  require ways.size == 32, 0 <= at <= 4

  range_list(0, 32).sum(fed => ways[fed] * endings(entries, scares, at, fed))
}

// The same for the next food, counting just its first `tried` groups of takers.
spec fn worth_with_takers(
  ways: [Int],
  size: Int,
  entries: [Entry],
  scares: Web,
  at: Int,
  tried: Int,
) -> Int {
  require ways.size == 32, 0 <= size <= 32, 0 <= at < 4, 0 <= tried <= 32

  range_list(0, tried).sum(takers => if suits(entries, scares, Food.all[at], takers) {
    weigh(ways, size, entries, scares, at + 1, takers)
  } else {
    0
  })
}

spec fn are_crowds(crowds: [Group], entries: [Entry], scares: Web) -> Bool {
  crowds.size == entries.size and every at, entry in entries {
    every it: Visitor {
      includes(crowds[at], it) == guests(scares, entry.cage).has(it)
    }
  }
}

proof fn appetite_is_listed(takers: Group, crowd: Group, scares: Web, cage: Cage) {
  require every it: Visitor { includes(crowd, it) == guests(scares, cage).has(it) }
  claim appetites[takers & crowd] == appetite(scares, cage, takers)
}

proof fn explains_means_suits(
  takers: Group,
  food: Food,
  entries: [Entry],
  crowds: [Group],
  scares: Web,
) {
  require are_crowds(crowds, entries, scares)
  claim explains(takers, food, entries, crowds) == suits(entries, scares, food, takers)

  prove every at, entry in entries {
    appetites[takers & crowds[at]] == appetite(scares, entry.cage, takers)
  } by {
    appetite_is_listed(takers, crowds[at], scares, entry.cage)
  }
}

proof fn no_way_past(
  food: Food,
  entries: [Entry],
  crowds: [Group],
  scares: Web,
  at: Int,
  fed: Int,
) {
  require are_crowds(crowds, entries, scares), not can_be_explained(food, entries, crowds)
  require 0 <= at <= Int(food), 0 <= fed < 32
  decreases 4 - at
  claim endings(entries, scares, at, fed) == 0

  prove every takers in 0..32 {
    not suits(entries, scares, Food.all[at], takers)
      or endings(entries, scares, at + 1, fed | takers) == 0
  } by {
    if at == Int(food) {
      explains_means_suits(takers, food, entries, crowds, scares)
    } else {
      no_way_past(food, entries, crowds, scares, at + 1, fed | takers)
    }
  }
}

proof fn at_the_start(ways: [Int], entries: [Entry], scares: Web) {
  require ways.size == 32, every fed, count in ways { count == Int(fed == 0) }
  claim worth(ways, entries, scares, 0) == endings(entries, scares, 0, 0)

  sum_differs_at(range_list(0, 32), 0, fed => ways[fed] * endings(entries, scares, 0, fed), _ => 0)
}

proof fn one_more_way(
  before: [Int],
  after: [Int],
  group: Int,
  entries: [Entry],
  scares: Web,
  at: Int,
) {
  require before.size == 32, after.size == 32, 0 <= group < 32, 0 <= at <= 4
  require every fed in 0..32 { fed == group or before[fed] == after[fed] }
  claim worth(after, entries, scares, at)
    == worth(before, entries, scares, at)
      + (after[group] - before[group]) * endings(entries, scares, at, group)

  sum_differs_at(
    range_list(0, 32),
    group,
    fed => after[fed] * endings(entries, scares, at, fed),
    fed => before[fed] * endings(entries, scares, at, fed),
  )
}

// Adding up by takers and then by who was fed is the same as the other way round.
proof fn swap_sums(ways: [Int], size: Int, entries: [Entry], scares: Web, at: Int, tried: Int) {
  require ways.size == 32, 0 <= size < 32, 0 <= at < 4, 0 <= tried <= 32
  decreases tried
  claim worth_with_takers(ways, size + 1, entries, scares, at, tried)
    == worth_with_takers(ways, size, entries, scares, at, tried)
      + ways[size]
        * range_list(0, tried).sum(takers => if suits(entries, scares, Food.all[at], takers) {
          endings(entries, scares, at + 1, size | takers)
        } else {
          0
        })

  if tried > 0 {
    swap_sums(ways, size, entries, scares, at, tried - 1)
    prove weigh(ways, size + 1, entries, scares, at + 1, tried - 1)
      == weigh(ways, size, entries, scares, at + 1, tried - 1)
        + ways[size] * endings(entries, scares, at + 1, size | (tried - 1))
  }
}

proof fn all_takers_tried(ways: [Int], size: Int, entries: [Entry], scares: Web, at: Int) {
  require ways.size == 32, 0 <= size <= 32, 0 <= at < 4
  decreases size
  claim worth_with_takers(ways, size, entries, scares, at, 32)
    == range_list(0, size).sum(fed => ways[fed] * endings(entries, scares, at, fed))

  if size > 0 {
    all_takers_tried(ways, size - 1, entries, scares, at)
    swap_sums(ways, size - 1, entries, scares, at, 32)
  }
}

proof fn at_the_end(ways: [Int], entries: [Entry], scares: Web) {
  require ways.size == 32
  claim worth(ways, entries, scares, 4)
    == ways[31] + Visitor.all.sum(it => if shows_through_others(scares, it) {
      ways[31 - (1 << Int(it))]
    } else {
      0
    })
}
