// A cage is one experiment: which doors are open, and how many scraps are set out.
import json { Json }
import ./cast { Food, Visitor }

pub const max_pile = 12
pub const max_scraps = 24

pub type PileSize = Int where 0 <= it <= max_pile

// There's a pile for each food, in the order of Food.all. The limits are on the type, so a Cage is
// always an experiment that the player could set up.
pub data Cage { open_to: List<Visitor>, piles: [PileSize; 4] }
  where piles[0] + piles[1] + piles[2] + piles[3] <= max_scraps

pub Cage is Json

// A cage with a full tray, shared evenly among the foods.
pub fn Cage.new(open_to: [Visitor]) -> Cage { Cage { open_to, piles: [6, 6, 6, 6] } }

pub fn Cage.admits(self, visitor: Visitor) -> Bool { @open_to.has(visitor) }

pub fn Cage.pile(self, food: Food) -> PileSize { @piles[Int(food)] }
