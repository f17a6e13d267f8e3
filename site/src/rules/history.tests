import ./cage { Cage }
import ./cast { Food, Visitor }
import ./chart { Chart, Mark }
import ./square { Square }
import ./study { Night, Spot }
import ./web { Link }

const green = Square { place: :village, number: 216 }
const all_shut = Night { cages: [Cage([]), Cage([]), Cage([])] }

fn play(edit study: Study, edit history: History, move: fn(edit Study)) {
  before = copy study
  move(edit study)
  history.note(before, study)
}

test "undoing a suggestion brings back the cages, and not the star" {
  var study = Study(green), history = History()
  play(edit study, edit history, it => it.set_cage(:a, Cage([:ants])))
  own = copy study.plan
  for _ in 0..2 {
    play(edit study, edit history, it => it.take_suggestion(all_shut))
  }

  history.undo(edit study)
  expect study.plan == own and study.is_helped
  history.undo(edit study)
  expect study.plan == Study(green).plan and study.is_helped and history.steps.is_empty()
}

test "there's no limit to how far back it goes" {
  var study = Study(green), history = History()
  for _ in 0..5001 {
    play(edit study, edit history, it => it.toggle_link(:takes(:cats, :fish)))
  }

  for left in reverse 0..5001 {
    history.undo(edit study)
    expect study.sketch.links.size == left % 2
  }

  expect study == Study(green) and history.steps.is_empty()
}

type Press =
  | door(Spot, Visitor)
  | less(Spot, Food)
  | more(Spot, Food)
  | arrow(Link)
  | box(Link)
  | suggest
  | hint
  | nightfall
  | evening
  | present
  | undo

fn change_cage(edit study: Study, spot: Spot, change: fn(edit Cage)) {
  var cage: Cage = copy study.plan.cage(spot)
  change(edit cage)
  study.set_cage(spot, cage)
}

fn make(edit study: Study, press: Press) {
  match press {
    :door(spot, visitor) => change_cage(edit study, spot, it => it.toggle_door(visitor))
    :less(spot, food) => change_cage(edit study, spot, it => it.remove_scrap(food))
    :more(spot, food) => change_cage(edit study, spot, it => it.add_scrap(food))
    :arrow(link) => study.toggle_link(link)
    :box(link) => study.set_mark(link, study.chart().mark(link).next())
    :suggest => study.take_suggestion(all_shut)
    :hint => study.take_hint()
    :nightfall => study.pass_night()
    :evening => study.begin_evening()
    :present => study.present()
    :undo => panic("that's the history's job")
  }
}

// The model lists each different state of the cages and the chart since the latest dawn.
test "undo retraces the cages and the chart to the latest dawn, and touches nothing else" (
  presses: List<Press>,
) {
  var study = Study(green), history = History()
  var trail: List<(Night, Chart)> = [(study.plan, study.chart())]
  for press in presses + List.filled(presses.size, Press.undo) {
    before = copy study
    if press == :undo {
      history.undo(edit study)
      if trail.size > 1 { trail.truncate(trail.size - 1) }
      expect trail.last() == some((study.plan, study.chart()))
      expect study.phase == before.phase and study.nights == before.nights
      expect study.is_helped == before.is_helped
    } else {
      play(edit study, edit history, it => make(edit it, press))
      if study.nights.size > before.nights.size or study.phase == :presented { trail.clear() }
      now = (study.plan, study.chart())
      if trail.last() != some(now) { trail.push(now) }
    }

    expect history.steps.size == trail.size - 1
  }
}
