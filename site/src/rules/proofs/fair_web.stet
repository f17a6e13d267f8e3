// The steps by which fair_web.stet's claims are proved.
part of fair_web

spec fn stands_for(trial: Trial, cage: Cage, food: Food) -> Bool {
  trial.food == food
    and trial.cage.pile(food) == 12
    and every it: Visitor { trial.cage.admits(it) == cage.admits(it) }
}

// Where each choice of doors and food stands among the trials.
const trial_positions: List<Int> = subsets(Visitor.all).flat_map(
  doors => Food.all.map(food => trials.find(trial_of(doors, food)) else panic("a trial is missing"))
)

proof fn has_a_trial(cage: Cage, food: Food) {
  claim any trial in trials { stands_for(trial, cage, food) }

  spec doors = Visitor.all.sum(it => if cage.admits(it) { 1 << Int(it) } else { 0 })
  spec trial = trials[trial_positions[4 * doors + Int(food)]]
  prove stands_for(trial, cage, food)
}

proof fn trial_shows_it(web: Web, other: Web, trial: Trial, cage: Cage, food: Food) {
  require stands_for(trial, cage, food), trial.count(web) == trial.count(other)
  claim left_over(web, cage, food) == left_over(other, cage, food)

  only_doors_decide(web, cage, trial.cage, food)
  only_doors_decide(other, cage, trial.cage, food)
}

proof fn trials_are_enough(web: Web, other: Web) {
  require every trial in trials { trial.count(web) == trial.count(other) }
  claim look_alike(web, other)

  prove every cage: Cage {
    every food: Food { left_over(web, cage, food) == left_over(other, cage, food) }
  } by {
    has_a_trial(cage, food)
    if trials.first_where(it => stands_for(it, cage, food)) is some(trial) {
      trial_shows_it(web, other, trial, cage, food)
    }
  }
}

proof fn alone_in_a_cage(web: Web, visitor: Visitor, food: Food) {
  claim (left_over(web, Cage([visitor]), food) < 6) == web.has(:takes(visitor, food))

  prove every it: Visitor { guests(web, Cage([visitor])).has(it) == (it == visitor) }
}
