// Phrases that the page builds from the game's values.
import ./rules/cage { Cage }
import ./rules/cast { Food, Visitor }
import ./rules/chart { Mark }
import ./rules/fair_web { tell_apart }
import ./rules/notebook { Entry, Surprise }
import ./rules/study { Spot, Study }
import ./rules/web { Link, Web, possible_links }

pub const help_was_used = "Help was used, so this study earns two stars at most."

// Joins words as in "cats, mice and ants".
pub fn listed(items: [Text]) -> Text {
  last = items.last() else return ""
  if items.size == 1 { last } else { "{items[..items.size - 1].join(", ")} and {last}" }
}

pub fn admitted(cage: Cage) -> Text {
  names = Visitor.all.filter(visitor => cage.admits(visitor)).map(visitor => "the {visitor.name}")
  if names.is_empty() {
    "nobody"
  } else if names.size == Visitor.all.size {
    "everyone"
  } else {
    listed(names)
  }
}

expect admitted(Cage([])) == "nobody" and admitted(Cage(Visitor.all)) == "everyone"
expect admitted(Cage([:ants])) == "the ants"
expect admitted(Cage([:ants, :cats, :sweeper])) == "the sweeper, the cats and the ants"

// For an arrow, the line under the web and the report's corrections, as in "the mice eat cheese".
pub fn link_on_web(link: Link) -> Text {
  match link {
    :takes(:sweeper, food) => "the sweeper sweeps up {food.name}"
    :takes(eater, food) => "the {eater.name} eat {food.name}"
    :scares(:sweeper, victim) => "the sweeper scares the {victim.name}"
    :scares(bully, victim) => "the {bully.name} scare the {victim.name}"
  }
}

// For a box in the chart, and for a hint or an undo's message, which name a box. There everyone
// takes, as in "the mice take cheese" or "the sweeper doesn't take fish".
pub fn link_in_chart(link: Link, is_there: Bool = true) -> Text {
  (verb, object) = match link {
    :takes(_, food) => ("take", "{food.name}")
    :scares(_, victim) => ("scare", "the {victim.name}")
  }

  match (link.source(), is_there) {
    (:sweeper, true) => "the sweeper {verb}s {object}"
    (:sweeper, false) => "the sweeper doesn't {verb} {object}"
    (animals, true) => "the {animals.name} {verb} {object}"
    (animals, false) => "the {animals.name} don't {verb} {object}"
  }
}

expect link_in_chart(:takes(:sweeper, :fish)) == "the sweeper takes fish"

expect link_in_chart(:scares(:sweeper, :ants), is_there: false)
  == "the sweeper doesn't scare the ants"

expect link_in_chart(:scares(:cats, :mice)) == "the cats scare the mice"
expect link_in_chart(:takes(:mice, :bread), is_there: false) == "the mice don't take bread"

// What "Undo" took back, given the study before and after it.
pub fn undone(changed: Study, restored: Study) -> Text {
  for link in possible_links {
    (mark, earlier) = (changed.chart().mark(link), restored.chart().mark(link))
    if mark != earlier {
      return "Undid {marking(mark)} “{link_in_chart(link)}”. It's {earlier.label} again."
    }
  }

  presses = Spot.all.flat_map(
    spot => presses_between(restored.plan.cage(spot), changed.plan.cage(spot), spot)
  )

  // Only a suggestion does the work of several presses at once.
  if presses is [press] { "Undid {press}." } else { "Undid the suggested cages. {help_was_used}" }
}

table marking(mark: Mark) -> Str {
  :blank   => "clearing"
  :drawn   => "drawing"
  :crossed => "crossing out"
}

// Each press that it takes to turn one cage into another.
fn presses_between(earlier: Cage, later: Cage, spot: Spot) -> List<Text> {
  var presses = List<Text>()
  for visitor in Visitor.all.filter(it => earlier.admits(it) != later.admits(it)) {
    (verb, way) = if later.admits(visitor) { ("letting", "into") } else { ("shutting", "out of") }
    presses.push("{verb} the {visitor.name} {way} cage {spot.letter}")
  }

  for food in Food.all {
    added = later.pile(food) - earlier.pile(food)
    (verb, way) = if added > 0 { ("adding", "to") } else { ("taking", "from") }
    for _ in 0..added.abs() {
      presses.push(
        "{verb} {food.name} {way} cage {spot.letter}, which has {earlier.pile(food)} again"
      )
    }
  }

  presses
}

pub fn shown_by(evidence: [Entry]) -> Text {
  tags = listed(evidence.map(entry => entry.tag()))
  if evidence.size == 1 { "Cage {tags} alone shows" } else { "Cages {tags} together show" }
}

pub fn backward(surprise: Surprise) -> Text {
  Surprise { outsider, foods, open, fenced } = surprise
  names = listed(foods.map(food => food.name.text()))
  contrast = if foods.size == 1 { ", not more" } else { "" }
  "Shutting out the {outsider.name} left less {names}{contrast}: {counts_in(fenced, foods)}, against {counts_in(open, foods)}."
}

fn counts_in(entry: Entry, foods: [Food]) -> Text {
  "{listed(foods.map(food => "{entry.left(food)}"))} in cage {entry.tag()}"
}

// An experiment that would have shown whether a link is in the hidden web.
pub fn trial_for(link: Link, hidden: Web) -> Text {
  (guess, change) = if hidden.has(link) {
    (hidden.without(link), "Without")
  } else {
    (hidden.plus(link), "With")
  }

  trial = tell_apart(hidden, guess)
    else return "It would change no count, and such links are never hidden."
  "Set out {trial.cage.pile(trial.food)} {trial.food.name} for {admitted(trial.cage)}, and {trial.count(hidden)} are left. {change} this link, it would be {trial.count(guess)}."
}

expect trial_for(:scares(:cats, :mice), Web {})
  == "It would change no count, and such links are never hidden."
