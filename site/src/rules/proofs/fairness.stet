// Why `can_loiter` is all that the census has to ask, to know that a web is fair.
part of census

// Whether scaring the loiterer off lets in someone whom the bully doesn't scare as well.
spec fn frees_someone(web: Web, bully: Visitor, loiterer: Visitor) -> Bool {
  any third: Visitor {
    web.has(:scares(loiterer, third)) and not web.has(:scares(bully, third))
  }
}

spec fn shows_through_others(web: Web, loiterer: Visitor) -> Bool {
  every bully: Visitor {
    not web.has(:scares(bully, loiterer)) or frees_someone(web, bully, loiterer)
  }
}

proof fn diet_shows(web: Web, taker: Visitor, food: Food) {
  require web.has(:takes(taker, food))
  claim not look_alike(web, web.without(:takes(taker, food)))

  if look_alike(web, web.without(:takes(taker, food))) {
    diets_always_show(web, web.without(:takes(taker, food)))
  }
}

proof fn scare_shows(web: Web, bully: Visitor, victim: Visitor, food: Food) {
  require bully.comes_before(victim), web.has(:scares(bully, victim)), web.has(:takes(victim, food))
  claim not look_alike(web, web.without(:scares(bully, victim)))

  spec other = web.without(:scares(bully, victim))
  spec cage = Cage([bully, victim])
  prove every it: Visitor { cage.admits(it) == (it == bully or it == victim) }
  prove every it: Visitor {
    wanted(web, cage, food, it)
      == if it == bully and web.has(:takes(bully, food)) { it.helping } else { 0 }
  }

  prove every it: Visitor {
    wanted(other, cage, food, it)
      == wanted(web, cage, food, it) + if it == victim { it.helping } else { 0 }
  }

  prove left_over(web, cage, food) != left_over(other, cage, food)
}

proof fn scare_shows_through(
  web: Web,
  bully: Visitor,
  loiterer: Visitor,
  third: Visitor,
  food: Food,
) {
  require bully.comes_before(loiterer), loiterer.comes_before(third)
  require web.has(:scares(bully, loiterer)),
    web.has(:scares(loiterer, third)),
    not web.has(:scares(bully, third))
  require web.has(:takes(third, food)), not web.has(:takes(loiterer, food))
  claim not look_alike(web, web.without(:scares(bully, loiterer)))

  spec other = web.without(:scares(bully, loiterer))
  spec cage = Cage([bully, loiterer, third])
  prove every it: Visitor {
    cage.admits(it) == (it == bully or it == loiterer or it == third)
  }

  prove guests(web, cage).has(bully) and guests(other, cage).has(bully)

  prove every it: Visitor {
    wanted(other, cage, food, it)
      == if it == bully and web.has(:takes(bully, food)) { it.helping } else { 0 }
  }

  prove every it: Visitor {
    wanted(web, cage, food, it)
      == wanted(other, cage, food, it) + if it == third { it.helping } else { 0 }
  }

  prove left_over(web, cage, food) != left_over(other, cage, food)
}

proof fn scare_is_hidden_in(web: Web, bully: Visitor, loiterer: Visitor, cage: Cage, food: Food) {
  require bully.comes_before(loiterer),
    web.takes_nothing(loiterer),
    not frees_someone(web, bully, loiterer)
  claim left_over(web, cage, food) == left_over(web.without(:scares(bully, loiterer)), cage, food)

  spec other = web.without(:scares(bully, loiterer))
  prove every at in 0..5 {
    guests(web, cage).has(Visitor.all[at]) == guests(other, cage).has(Visitor.all[at])
      or (Visitor.all[at] == loiterer
        and guests(web, cage).has(bully)
        and guests(other, cage).has(bully))
  }

  prove every it: Visitor {
    it == loiterer or guests(web, cage).has(it) == guests(other, cage).has(it)
  }

  prove every it: Visitor { wanted(web, cage, food, it) == wanted(other, cage, food, it) }
}

proof fn impossible_scare_is_hidden_in(
  web: Web,
  bully: Visitor,
  victim: Visitor,
  cage: Cage,
  food: Food,
) {
  require not bully.comes_before(victim)
  claim left_over(web, cage, food) == left_over(web.without(:scares(bully, victim)), cage, food)

  spec other = web.without(:scares(bully, victim))
  prove every it: Visitor { guests(web, cage).has(it) == guests(other, cage).has(it) }
  prove every it: Visitor { wanted(web, cage, food, it) == wanted(other, cage, food, it) }
}

proof fn fair_links_are_possible(web: Web) {
  require is_fair(web)
  claim has_only_possible_links(web)

  prove every link in web.links { link.is_possible() } by {
    if link is :scares(bully, victim) and not bully.comes_before(victim) {
      prove every cage: Cage {
        every food: Food {
          left_over(web, cage, food) == left_over(web.without(link), cage, food)
        }
      } by {
        impossible_scare_is_hidden_in(web, bully, victim, cage, food)
      }
    }
  }
}

proof fn when_a_scare_shows(web: Web, bully: Visitor, victim: Visitor) {
  require has_only_possible_links(web),
    web.has_at_most_one_loiterer(),
    web.has(:scares(bully, victim))
  claim look_alike(web, web.without(:scares(bully, victim)))
    == (web.takes_nothing(victim) and not frees_someone(web, bully, victim))

  if Food.all.first_where(it => web.has(:takes(victim, it))) is some(food) {
    scare_shows(web, bully, victim, food)
  } else if Visitor.all.first_where(
    it => web.has(:scares(victim, it)) and not web.has(:scares(bully, it))
  ) is some(third) {
    if Food.all.first_where(it => web.has(:takes(third, it))) is some(food) {
      scare_shows_through(web, bully, victim, third, food)
    }
  } else {
    prove every cage: Cage {
      every food: Food {
        left_over(web, cage, food) == left_over(web.without(:scares(bully, victim)), cage, food)
      }
    } by {
      scare_is_hidden_in(web, bully, victim, cage, food)
    }
  }
}

proof fn when_a_web_is_fair(web: Web) {
  require has_only_possible_links(web), web.has_at_most_one_loiterer()
  claim is_fair(web)
    == every it: Visitor { not web.takes_nothing(it) or shows_through_others(web, it) }

  prove every link in web.links {
    look_alike(web, web.without(link))
      == (link is :scares(bully, victim)
        and web.takes_nothing(victim)
        and not frees_someone(web, bully, victim))
  } by {
    match link {
      :takes(taker, food) => diet_shows(web, taker, food)
      :scares(bully, victim) => when_a_scare_shows(web, bully, victim)
    }
  }
}
