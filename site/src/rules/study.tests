import json

const green = Square { place: :village, number: 216 }

test "a pile grows only while it and the tray have room" {
  var cage = Cage([])
  cage.add_scrap(:fish)
  expect cage.piles == [6, 6, 6, 6]

  for _ in 0..7 { cage.remove_scrap(:bread) }
  cage.remove_scrap(:apple)
  for _ in 0..7 { cage.add_scrap(:fish) }
  expect cage.piles == [0, 6, 12, 5]
}

test "a study ends after five nights" {
  var study = Study(green)
  for _ in 0..7 {
    study.pass_night()
    study.pass_night()
    study.begin_evening()
  }

  expect study.nights.size == 5 and study.phase == :dawn
}

test "a web can't be presented before the first night" {
  var study = Study(green)
  study.present()
  expect study.phase == :dusk
}

test "the cages can't be changed at dawn" {
  var study = Study(green)
  study.pass_night()
  study.set_cage(:a, Cage([:ants]))
  study.begin_evening()
  expect study.plan == Study(green).plan

  study.set_cage(:b, Cage([:ants]))
  expect study.plan.cages == [Cage(Visitor.all), Cage([:ants]), Cage([:mice])]
}

type Move =
  | set(Spot, Cage)
  | pass_night
  | begin_evening
  | toggle(Link)
  | mark(Link, Mark)
  | hint
  | suggestion(Night)
  | present

fn make(edit study: Study, move: Move) {
  match move {
    :set(spot, cage) => study.set_cage(spot, cage)
    :pass_night => study.pass_night()
    :begin_evening => study.begin_evening()
    :toggle(link) => study.toggle_link(link)
    :mark(link, mark) => study.set_mark(link, mark)
    :hint => study.take_hint()
    :suggestion(night) => study.take_suggestion(night)
    :present => study.present()
  }
}

test "no move rewrites a past night or a presented study, and each is saved whole" (
  moves: List<Move>,
) {
  var study = Study(green)
  for move in moves {
    before = copy study
    make(edit study, move)
    expect study.nights[..before.nights.size] == before.nights
    expect before.phase != :presented or study == before
    expect study.is_helped or not before.is_helped
    expect json.try_decode<Study>(json.encode(study)) == study
  }
}

test "a saved study that breaks the rules isn't read" {
  saved = json.encode(Study(green))
  expect json.try_decode<Study>(saved.replace("dusk", "dawn")) is none
  expect json.try_decode<Study>(saved.replace("[6,6,6,6]", "[7,6,6,6]")) is none
}

test "a link is never both drawn and crossed out, and its mark is fixed by presenting" {
  var study = Study(green)
  (link, first, second) = (Link.scares(:cats, :mice), each(Mark.all), each(Mark.all))
  study.set_mark(link, first)
  study.set_mark(link, second)
  study.pass_night()
  study.present()
  study.set_mark(link, first)
  expect study.sketch.links == if second == :drawn { [link] } else { [] }
  expect study.crosses == if second == :crossed { [link] } else { [] }
}

test "a save from before the chart opens with no crosses and no help used" {
  night = `{"cages":[{"open_to":["sweeper","cats","pigeons","mice","ants"],"piles":[6,6,6,6]},{"open_to":["sweeper","pigeons","mice","ants"],"piles":[6,6,6,6]},{"open_to":["mice"],"piles":[6,6,6,6]}]}`
  saved = `{"square":{"place":"village","number":216},"phase":"dawn","plan":NIGHT,"nights":[NIGHT],"sketch":{"links":[{"takes":["mice","cheese"]}]}}`
  var study = Study(green)
  study.pass_night()
  study.toggle_link(:takes(:mice, :cheese))
  expect json.try_decode<Study>(saved.replace("NIGHT", night)) == study
  expect study.crosses.is_empty() and not study.is_helped
}
