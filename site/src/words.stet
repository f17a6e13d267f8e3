// Phrases that the page builds from the game's values.
import ./rules/cage { Cage }
import ./rules/cast { Visitor }
import ./rules/notebook { Surprise }
import ./rules/web { Link }

// Joins words as in "cats, mice and ants".
pub fn listed(items: [Text]) -> Text {
  last = items.last() else return ""
  if items.size == 1 { last } else { "{items[..items.size - 1].join(", ")} and {last}" }
}

pub fn admitted(cage: Cage) -> Text {
  names = Visitor.all.filter(visitor => cage.admits(visitor)).map(visitor => "the {visitor.name}")
  if names.is_empty() {
    "nobody"
  } else if names.size == Visitor.all.size {
    "everyone"
  } else {
    listed(names)
  }
}

expect admitted(Cage([])) == "nobody" and admitted(Cage(Visitor.all)) == "everyone"
expect admitted(Cage([:ants])) == "the ants"
expect admitted(Cage([:ants, :cats, :sweeper])) == "the sweeper, the cats and the ants"

// A link as a clause, such as "the cats scare the mice".
pub fn clause(link: Link) -> Text {
  match link {
    :takes(:sweeper, food) => "the sweeper sweeps up {food.name}"
    :takes(eater, food) => "the {eater.name} eat {food.name}"
    :scares(:sweeper, victim) => "the sweeper scares the {victim.name}"
    :scares(bully, victim) => "the {bully.name} scare the {victim.name}"
  }
}

pub fn capitalized(phrase: Str) -> Text { "{phrase[..1].upper_ascii()}{phrase[1..]}" }

pub fn backward(surprise: Surprise) -> Text {
  Surprise { outsider, food, open, fenced } = surprise
  "Shutting out the {outsider.name} left less {food.name}, not more: {fenced.left(food)} in cage {fenced.tag()}, against {open.left(food)} in cage {open.tag()}."
}
