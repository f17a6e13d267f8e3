// Why the census's count of diets and scares is the number of webs that the notebook allows.
part of census

spec fn is_fed_by(fed: Int, diets: [Int]) -> Bool {
  0 <= fed < 32 and every it: Visitor {
    includes(fed, it) == any takers in diets { includes(takers, it) }
  }
}

spec fn all_suit(entries: [Entry], scares: Web, diets: [Int]) -> Bool {
  require diets.size <= 4

  every at, takers in diets { suits(entries, scares, Food.all[at], takers) }
}

spec fn have_same_scares(web: Web, other: Web) -> Bool {
  every bully: Visitor {
    every victim: Visitor {
      web.has(:scares(bully, victim)) == other.has(:scares(bully, victim))
    }
  }
}

proof fn same_numbers_same_scares(web: Web, other: Web, number: Int) {
  require has_scares(web, number), has_scares(other, number)
  claim have_same_scares(web, other)
}

proof fn left_by_appetite(web: Web, scares: Web, cage: Cage, food: Food, takers: Int) {
  require have_same_scares(web, scares), has_takers(web, food, takers)
  claim left_over(web, cage, food) == max(0, cage.pile(food) - appetite(scares, cage, takers))

  prove every it: Visitor { guests(web, cage).has(it) == guests(scares, cage).has(it) }
  prove every it: Visitor {
    wanted(web, cage, food, it)
      == if guests(scares, cage).has(it) and includes(takers, it) { it.helping } else { 0 }
  }
}

proof fn suits_means_fits(entries: [Entry], web: Web, scares: Web, food: Food, takers: Int) {
  require have_same_scares(web, scares), has_takers(web, food, takers)
  claim suits(entries, scares, food, takers)
    == every entry in entries { left_over(web, entry.cage, food) == entry.left(food) }

  prove every entry in entries {
    left_over(web, entry.cage, food)
      == max(0, entry.cage.pile(food) - appetite(scares, entry.cage, takers))
  } by {
    left_by_appetite(web, scares, entry.cage, food, takers)
  }
}

proof fn fed_enough_means_fair(web: Web, scares: Web, fed: Int) {
  require have_same_scares(web, scares), has_only_possible_links(web), 0 <= fed < 32
  require every it: Visitor { includes(fed, it) != web.takes_nothing(it) }
  claim is_fed_enough(scares, fed) == (is_fair(web) and web.has_at_most_one_loiterer())

  prove (fed == 31) == every it: Visitor { includes(fed, it) }
  prove every one: Visitor {
    (fed == 31 - (1 << Int(one))) == every it: Visitor { includes(fed, it) == (it != one) }
  }

  prove every it: Visitor {
    shows_through_others(web, it) == shows_through_others(scares, it)
  }

  if web.has_at_most_one_loiterer() { when_a_web_is_fair(web) }
}

proof fn judged_by_its_numbers(
  entries: [Entry],
  web: Web,
  scares: Web,
  number: Int,
  diets: [Int],
  fed: Int,
) {
  require diets.size == 4,
    is_fed_by(fed, diets),
    has_scares(scares, number),
    has_numbers(web, number, diets)
  claim allows(entries, web) == (all_suit(entries, scares, diets) and is_fed_enough(scares, fed))

  same_numbers_same_scares(web, scares, number)
  fed_enough_means_fair(web, scares, fed)
  prove every food: Food {
    suits(entries, scares, food, diets[Int(food)])
      == every entry in entries { left_over(web, entry.cage, food) == entry.left(food) }
  } by {
    suits_means_fits(entries, web, scares, food, diets[Int(food)])
  }
}

proof fn some_web_has(scares: Web, number: Int, diets: [Int]) {
  require diets.size == 4, has_scares(scares, number)
  claim any web: Web { has_numbers(web, number, diets) }

  spec web = Web {
    links: possible_links.filter(link => match link {
      :takes(taker, food) => includes(diets[Int(food)], taker)
      :scares(_, _) => scares.has(link)
    }),
  }

  prove every link: Link { possible_links.has(link) == link.is_possible() }
  prove every link in possible_scares {
    link is :scares(_, _) and web.has(link) == scares.has(link)
  }

  prove has_scares(web, number)
  prove every food: Food { has_takers(web, food, diets[Int(food)]) }
}

proof fn endings_are_webs(entries: [Entry], scares: Web, number: Int, diets: [Int], fed: Int) {
  require diets.size <= 4, is_fed_by(fed, diets), has_scares(scares, number)
  decreases 4 - diets.size
  claim count_allowed(entries, number, diets, 4 - diets.size)
    == if all_suit(entries, scares, diets) { endings(entries, scares, diets.size, fed) } else { 0 }

  if diets.size == 4 {
    some_web_has(scares, number, diets)
    prove every web: Web {
      if has_numbers(web, number, diets) {
        allows(entries, web) == (all_suit(entries, scares, diets) and is_fed_enough(scares, fed))
      }
    } by {
      judged_by_its_numbers(entries, web, scares, number, diets, fed)
    }
  } else {
    prove every takers in 0..32 {
      count_allowed(entries, number, diets + [takers], 3 - diets.size)
        == if all_suit(entries, scares, diets)
            and suits(entries, scares, Food.all[diets.size], takers) {
              endings(entries, scares, diets.size + 1, fed | takers)
            } else {
              0
            }
    } by {
      prove every it: Visitor {
        includes(fed | takers, it) == (includes(fed, it) or includes(takers, it))
      }

      endings_are_webs(entries, scares, number, diets + [takers], fed | takers)
    }
  }
}

proof fn one_set_of_scares(entries: [Entry], scares: Web, number: Int) {
  require is_choice(possible_scares, number, scares.links)
  claim endings(entries, scares, 0, 0) == count_allowed(entries, number, [], 4)

  prove has_scares(scares, number)

  endings_are_webs(entries, scares, number, [], 0)
}
