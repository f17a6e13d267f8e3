// Why each web that the notebook allows adds one to the count.
part of census

spec fn takers_number(web: Web, food: Food) -> Int {
  opaque

  claim 0 <= result < 32 and has_takers(web, food, result)

  Visitor.all.sum(it => if web.has(:takes(it, food)) { 1 << Int(it) } else { 0 })
}

spec fn scares_number(web: Web, size: Int) -> Int {
  opaque

  require 0 <= size <= 10
  decreases size
  claim 0 <= result < 1 << size
  claim every bit in 0..size { web.has(possible_scares[bit]) == has_bit(result, bit) }

  if size == 0 { return 0 }
  spec earlier = scares_number(web, size - 1)
  proof adds_one_bit(earlier, size - 1)
  earlier + if web.has(possible_scares[size - 1]) { 1 << (size - 1) } else { 0 }
}

proof fn one_term(size: Int, at: Int, term: fn(Int) -> Int) {
  require 0 <= at < size, every it in 0..size { term(it) >= 0 }
  claim range_list(0, size).sum(term) >= term(at)
}

proof fn two_terms(size: Int, at: Int, other: Int, term: fn(Int) -> Int) {
  require 0 <= at < size, 0 <= other < size, at != other, every it in 0..size { term(it) >= 0 }
  decreases size
  claim range_list(0, size).sum(term) >= term(at) + term(other)

  if max(at, other) < size - 1 {
    two_terms(size - 1, at, other, term)
  } else {
    one_term(size - 1, min(at, other), term)
  }
}

proof fn never_negative(entries: [Entry], scares: Int, diets: [Int], foods_left: Int) {
  decreases foods_left
  claim count_allowed(entries, scares, diets, foods_left) >= 0

  if foods_left > 0 {
    prove every takers in 0..32 {
      count_allowed(entries, scares, diets + [takers], foods_left - 1) >= 0
    } by {
      never_negative(entries, scares, diets + [takers], foods_left - 1)
    }
  }
}

spec fn have_same_links(one: Web, other: Web) -> Bool {
  every link: Link { one.has(link) == other.has(link) }
}

// `one` and `other` may be the same web.
proof fn both_are_counted(entries: [Entry], one: Web, other: Web, scares: Int, diets: [Int]) {
  require diets.size <= 4, allows(entries, one), allows(entries, other)
  require has_numbers(one, scares, diets), has_numbers(other, scares, diets)
  decreases 4 - diets.size
  claim count_allowed(entries, scares, diets, 4 - diets.size)
    >= if have_same_links(one, other) { 1 } else { 2 }

  if diets.size == 4 {
    same_numbers_same_scares(one, other, scares)
    prove have_same_links(one, other)
  } else {
    spec food = Food.all[diets.size]
    spec mine = takers_number(one, food)
    spec yours = takers_number(other, food)
    prove every takers in 0..32 {
      count_allowed(entries, scares, diets + [takers], 3 - diets.size) >= 0
    } by {
      never_negative(entries, scares, diets + [takers], 3 - diets.size)
    }

    if mine == yours {
      both_are_counted(entries, one, other, scares, diets + [mine])
      one_term(32, mine, takers => count_allowed(entries, scares, diets + [takers], 3 - diets.size))
    } else {
      both_are_counted(entries, one, one, scares, diets + [mine])
      both_are_counted(entries, other, other, scares, diets + [yours])
      two_terms(
        32,
        mine,
        yours,
        takers => count_allowed(entries, scares, diets + [takers], 3 - diets.size),
      )
    }
  }
}

proof fn both_are_in_the_total(entries: [Entry], one: Web, other: Web) {
  require allows(entries, one), allows(entries, other)
  claim range_list(0, 1024).sum(scares => count_allowed(entries, scares, [], 4))
    >= if have_same_links(one, other) { 1 } else { 2 }

  spec mine = scares_number(one, 10)
  spec yours = scares_number(other, 10)
  fair_links_are_possible(one)
  fair_links_are_possible(other)  // So each of the two has a number for its scares.
  prove has_numbers(one, mine, []) and has_numbers(other, yours, [])
  prove every scares in 0..1024 { count_allowed(entries, scares, [], 4) >= 0 } by {
    never_negative(entries, scares, [], 4)
  }

  if mine == yours {
    both_are_counted(entries, one, other, mine, [])
    one_term(1024, mine, scares => count_allowed(entries, scares, [], 4))
  } else {
    both_are_counted(entries, one, one, mine, [])       // One is counted under its own scares,
    both_are_counted(entries, other, other, yours, [])  // and the other under different ones.
    two_terms(1024, mine, yours, scares => count_allowed(entries, scares, [], 4))
  }
}
