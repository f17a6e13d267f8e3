test "a scare is dropped if its victim would have changed nothing" {
  draft = Web { links: [:takes(:cats, :fish), :scares(:cats, :mice)] }
  expect FairWeb(draft).web.links == [:takes(:cats, :fish)]
}

test "a scare is kept if it only shows through a third visitor" {
  draft = Web { links: [:takes(:mice, :cheese), :scares(:sweeper, :cats), :scares(:cats, :mice)] }
  expect FairWeb(draft).web == draft

  trial = tell_apart(draft, draft.without(:scares(:sweeper, :cats))) else panic("no trial")
  expect trial.cage.open_to == [:sweeper, :cats, :mice] and trial.food == :cheese
}

test "a scare is dropped if a shortcut hides it" {
  fair = Web { links: [:takes(:mice, :cheese), :scares(:cats, :mice), :scares(:sweeper, :mice)] }
  expect FairWeb(fair.plus(:scares(:sweeper, :cats))).web == fair
}

test "a scare of someone who came earlier is dropped" {
  fair = Web { links: [:takes(:cats, :fish), :takes(:ants, :apple)] }
  expect FairWeb(fair.plus(:scares(:ants, :cats))).web == fair
}

test "making a web fair changes no count" (draft: Web, cage: Cage, food: Food) {
  expect left_over(FairWeb(draft).web, cage, food) == left_over(draft, cage, food)
}

test "the trials tell two webs apart if any cage does" (web: Web, link: Link, cage: Cage) {
  other = web.plus(link)
  if Food.all.any(food => left_over(web, cage, food) != left_over(other, cage, food)) {
    expect tell_apart(web, other) is not none
  }
}
