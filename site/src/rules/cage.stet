// A cage is one experiment: which doors are open, and how many scraps are set out.
import json { Json }
import ./cast { Food, Visitor }

pub const max_pile = 12
pub const max_scraps = 24

pub type PileSize = Int where 0 <= it <= max_pile

// There's a pile for each food, in the order of Food.all. The limits are on the type, so a Cage is
// always an experiment that the player could set up.
pub data Cage { open_to: List<Visitor>, piles: [PileSize; 4] }
  where piles[0] + piles[1] + piles[2] + piles[3] <= max_scraps

pub Cage is Json

// A cage with a full tray, shared evenly among the foods.
pub fn Cage.new(open_to: [Visitor]) -> Cage { Cage { open_to, piles: [6, 6, 6, 6] } }

pub fn Cage.admits(self, visitor: Visitor) -> Bool { @open_to.has(visitor) }

pub fn Cage.pile(self, food: Food) -> PileSize { @piles[Int(food)] }

pub fn Cage.scraps(self) -> Int { @piles[0] + @piles[1] + @piles[2] + @piles[3] }

pub fn Cage.toggle_door(edit self, visitor: Visitor) {
  claim every other: Visitor { @admits(other) == (old @admits(other) != (other == visitor)) }
  claim @piles == old @piles

  @open_to = Visitor.all.filter(other => @admits(other) != (other == visitor))
}

pub fn Cage.has_room_for(self, food: Food) -> Bool {
  claim result == (@pile(food) < 12 and Food.all.sum(it => @pile(it)) < 24)

  @pile(food) < max_pile and @scraps() < max_scraps
}

pub fn Cage.add_scrap(edit self, food: Food) {
  claim every other: Food {
    @pile(other) == old @pile(other) + Int(other == food and old @has_room_for(food))
  }

  claim @open_to == old @open_to

  if @has_room_for(food) { @piles[Int(food)] += 1 }
}

pub fn Cage.remove_scrap(edit self, food: Food) {
  claim every other: Food {
    @pile(other) == max(0, old @pile(other) - Int(other == food))
  }

  claim @open_to == old @open_to

  if @pile(food) > 0 { @piles[Int(food)] -= 1 }
}
