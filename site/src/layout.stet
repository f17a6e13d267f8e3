// Where things are in the picture of a cage, which is 260 units wide.
import ./rules/cast { Food, Visitor }

pub data Point { x: F64, y: F64 }

pub const shelf_y = 126.0
pub const floor_y = 186.0

pub fn plate_x(food: Food) -> F64 { 44.5 + 57.0 * F64(Int(food)) }

pub fn door_x(visitor: Visitor) -> F64 { 36.0 + 47.0 * F64(Int(visitor)) }

// Scraps are stacked three to a row. The first to be taken is the one on top.
pub fn scrap_home(food: Food, pile_size: Int, scrap: Int) -> Point {
  from_bottom = pile_size - 1 - scrap
  Point {
    x: plate_x(food) + 17.5 * F64(from_bottom % 3 - 1),
    y: shelf_y - 13.0 - 16.5 * F64(from_bottom / 3),
  }
}
