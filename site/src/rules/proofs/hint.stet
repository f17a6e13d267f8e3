// Why one pass over the notebook leaves no cage to spare.
part of hint

proof fn more_cages_show_more(fact: Fact, fewer: [Entry], more: [Entry]) {
  require every it in fewer { more.has(it) }
  claim fact.follows_from(more) or not fact.follows_from(fewer)
}

// A cage that was needed is still needed once an earlier one has been dropped.
proof fn still_needed(fact: Fact, kept: [Entry], others: [Entry], at: Int) {
  require 0 <= at < kept.size, others == kept[..at] + kept[at + 1..]
  require every later in at + 1..kept.size { not fact.can_spare(kept, later) }
  claim fact.can_spare(kept, at) == fact.follows_from(others)
  claim every later in at..others.size { not fact.can_spare(others, later) } by {
    more_cages_show_more(
      fact,
      others[..later] + others[later + 1..],
      kept[..later + 1] + kept[later + 2..],
    )
  }
}
