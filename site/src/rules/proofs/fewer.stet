// Why a web that's ruled out takes one from the count.
part of census

proof fn smaller_sum(size: Int, at: Int, gap: Int, low: fn(Int) -> Int, high: fn(Int) -> Int) {
  require size >= 0, every it in 0..size { low(it) <= high(it) }
  require gap == 0 or (0 <= at < size and low(at) + gap <= high(at))
  decreases size
  claim range_list(0, size).sum(low) + gap <= range_list(0, size).sum(high)

  if size > 0 {
    smaller_sum(size - 1, at, if at == size - 1 { 0 } else { gap }, low, high)
  }
}

proof fn fewer_with_numbers(before: [Entry], after: [Entry], lost: Web, scares: Int, diets: [Int]) {
  require every web: Web { allows(before, web) or not allows(after, web) }
  require allows(before, lost), not allows(after, lost), diets.size <= 4
  decreases 4 - diets.size
  claim count_allowed(after, scares, diets, 4 - diets.size) + Int(has_numbers(lost, scares, diets))
    <= count_allowed(before, scares, diets, 4 - diets.size)

  if diets.size < 4 {
    prove every takers in 0..32 {
      count_allowed(after, scares, diets + [takers], 3 - diets.size)
          + Int(has_numbers(lost, scares, diets + [takers]))
        <= count_allowed(before, scares, diets + [takers], 3 - diets.size)
    } by {
      fewer_with_numbers(before, after, lost, scares, diets + [takers])
    }

    spec its = takers_number(lost, Food.all[diets.size])
    prove has_numbers(lost, scares, diets + [its]) or not has_numbers(lost, scares, diets)
    smaller_sum(
      32,
      its,
      Int(has_numbers(lost, scares, diets)),
      takers => count_allowed(after, scares, diets + [takers], 3 - diets.size),
      takers => count_allowed(before, scares, diets + [takers], 3 - diets.size),
    )
  } else if has_numbers(lost, scares, diets) {
    prove every web: Web { not (has_numbers(web, scares, diets) and allows(after, web)) } by {
      if has_numbers(web, scares, diets) { allowed_alike(after, web, lost, scares, diets) }
    }
  }
}

proof fn allowed_alike(entries: [Entry], one: Web, other: Web, scares: Int, diets: [Int]) {
  require diets.size == 4, has_numbers(one, scares, diets), has_numbers(other, scares, diets)
  claim allows(entries, one) == allows(entries, other)

  spec fed = Visitor.all.sum(it => if one.takes_nothing(it) { 0 } else { 1 << Int(it) })
  prove every it: Visitor { includes(fed, it) != one.takes_nothing(it) }
  prove every at, takers in diets { has_takers(one, Food.all[at], takers) }
  prove is_fed_by(fed, diets)
  judged_by_its_numbers(entries, one, one, scares, diets, fed)
  judged_by_its_numbers(entries, other, one, scares, diets, fed)
}

proof fn fewer_in_the_total(before: [Entry], after: [Entry], lost: Web) {
  require every web: Web { allows(before, web) or not allows(after, web) }
  require allows(before, lost), not allows(after, lost)
  claim range_list(0, 1024).sum(scares => count_allowed(after, scares, [], 4))
    < range_list(0, 1024).sum(scares => count_allowed(before, scares, [], 4))

  spec its = scares_number(lost, 10)
  fair_links_are_possible(lost)
  prove has_numbers(lost, its, [])
  prove every scares in 0..1024 {
    count_allowed(after, scares, [], 4) + Int(has_numbers(lost, scares, []))
      <= count_allowed(before, scares, [], 4)
  } by {
    fewer_with_numbers(before, after, lost, scares, [])
  }

  smaller_sum(
    1024,
    its,
    1,
    scares => count_allowed(after, scares, [], 4),
    scares => count_allowed(before, scares, [], 4),
  )
}
