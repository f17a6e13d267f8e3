// A food web: who takes what, and who scares whom.
import json { Json }
import ./cast { Food, Visitor }

// The animals eat what they take, and the sweeper sweeps it up.
pub type Link = takes(Visitor, Food) | scares(Visitor, Visitor)
pub Link is Json

// Only a visitor who is already in a cage can scare another away from it.
pub fn Link.is_possible(self) -> Bool {
  match self {
    :takes(_, _) => true
    :scares(bully, victim) => bully.comes_before(victim)
  }
}

pub fn Link.source(self) -> Visitor {
  match self {
    :takes(visitor, _) | :scares(visitor, _) => visitor
  }
}

pub fn Link.involves(self, visitor: Visitor) -> Bool {
  match self {
    :takes(taker, _) => taker == visitor
    :scares(bully, victim) => bully == visitor or victim == visitor
  }
}

pub data Web { links: List<Link> = [] }
pub Web is Json

pub fn Web.has(self, link: Link) -> Bool { @links.has(link) }

pub fn Web.without(self, link: Link) -> Web {
  claim every other: Link { result.has(other) == (@has(other) and other != link) }

  Web { links: @links.filter(other => other != link) }
}

pub fn Web.plus(self, link: Link) -> Web {
  claim every other: Link { result.has(other) == (@has(other) or other == link) }

  Web { links: @without(link).links + [link] }
}

pub fn Web.takes_nothing(self, visitor: Visitor) -> Bool {
  claim result == every food: Food { not @has(:takes(visitor, food)) }

  not Food.all.any(food => @has(:takes(visitor, food)))
}

// A loiterer is a visitor who takes nothing.
pub spec fn Web.has_at_most_one_loiterer(self) -> Bool {
  every one: Visitor {
    every other: Visitor {
      one == other or not (@takes_nothing(one) and @takes_nothing(other))
    }
  }
}

pub const possible_diets: List<Link> =
  Visitor.all.flat_map(visitor => Food.all.map(food => Link.takes(visitor, food)))

pub const possible_scares: List<Link> = Visitor.all
  .flat_map(bully => Visitor.all.map(victim => Link.scares(bully, victim)))
  .filter(link => link.is_possible())

pub const possible_links: List<Link> = possible_diets + possible_scares
