// Why counting the webs that have a link the other way shows whether it's settled.
part of census

spec fn allows_scares(entries: [Entry], number: Int) -> Bool {
  any web: Web { allows(entries, web) and has_scares(web, number) }
}

proof fn only_webs_are_counted(entries: [Entry], number: Int, diets: [Int], foods_left: Int) {
  require not allows_scares(entries, number)
  decreases foods_left
  claim count_allowed(entries, number, diets, foods_left) == 0

  if foods_left > 0 {
    prove every takers in 0..32 {
      count_allowed(entries, number, diets + [takers], foods_left - 1) == 0
    } by {
      only_webs_are_counted(entries, number, diets + [takers], foods_left - 1)
    }
  }
}

proof fn counted_just_if_allowed(entries: [Entry], scares: Web, number: Int) {
  require has_scares(scares, number)
  claim (endings(entries, scares, 0, 0) > 0) == allows_scares(entries, number)

  endings_are_webs(entries, scares, number, [], 0)
  if not allows_scares(entries, number) { only_webs_are_counted(entries, number, [], 4) }
  prove every web: Web {
    if allows(entries, web) and has_scares(web, number) {
      count_allowed(entries, number, [], 4) > 0
    }
  } by {
    if allows(entries, web) and has_scares(web, number) {
      both_are_counted(entries, web, web, number, [])
    }
  }
}

proof fn one_scrap_shows_a_diet(web: Web, cage: Cage, taker: Visitor, food: Food) {
  require every it: Visitor { cage.admits(it) == (it == taker) }, cage.pile(food) == 1
  claim left_over(web, cage, food) == Int(not web.has(:takes(taker, food)))
}

// A web against the link is one that fits the supposed cages, and has the link's scare the other
// way.
spec fn is_against(supposed: [Entry], link: Link, is_there: Bool, web: Web) -> Bool {
  allows(supposed, web) and not (link is :scares(_, _) and web.has(link) == is_there)
}

// Whether some web with these scares has the link the other way.
spec fn is_refuted(entries: [Entry], link: Link, is_there: Bool, number: Int) -> Bool {
  opaque

  any web: Web {
    allows(entries, web) and has_scares(web, number) and web.has(link) != is_there
  }
}

proof fn refuted_just_if_counted(
  entries: [Entry],
  supposed: [Entry],
  link: Link,
  is_there: Bool,
  scares: Web,
  number: Int,
) {
  require has_scares(scares, number)
  require every web: Web {
    is_against(supposed, link, is_there, web)
      == (allows(entries, web) and web.has(link) != is_there)
  }

  claim is_refuted(entries, link, is_there, number)
    == (not (link is :scares(_, _) and scares.has(link) == is_there)
      and endings(supposed, scares, 0, 0) > 0)

  counted_just_if_allowed(supposed, scares, number)
  prove every web: Web {
    if has_scares(web, number) and link is :scares(_, _) { web.has(link) == scares.has(link) }
  } by {
    if has_scares(web, number) { same_numbers_same_scares(web, scares, number) }
  }
}

proof fn settled_unless_refuted(entries: [Entry], link: Link, is_there: Bool) {
  require every number in 0..1024 { not is_refuted(entries, link, is_there, number) }
  claim settles(entries, link, is_there)

  prove every web: Web { not allows(entries, web) or web.has(link) == is_there } by {
    if allows(entries, web) {
      fair_links_are_possible(web)
      spec number = scares_number(web, 10)
      prove has_scares(web, number) and not is_refuted(entries, link, is_there, number)
    }
  }
}
