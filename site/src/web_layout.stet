// Where things are in the drawing of a web. The visitors stand in a row, with their scares arching
// above them and their food below.
import ./layout { Point }
import ./rules/cast { Food, Visitor }
import ./rules/web { Link }

pub const width = 400.0
pub const height = 404.0
pub const card_width = 70.0
pub const card_height = 84.0

pub type Node = visitor(Visitor) | food(Food)

pub const nodes: List<Node> =
  Visitor.all.map(it => Node.visitor(it)) + Food.all.map(it => Node.food(it))

pub fn Node.label(self) -> Str {
  match self {
    :visitor(visitor) => visitor.label
    :food(food) => food.label
  }
}

pub fn Node.center(self) -> Point {
  match self {
    :visitor(visitor) => Point { x: 40.0 + 80.0 * F64(Int(visitor)), y: 140.0 }
    :food(food) => Point { x: 71.0 + 86.0 * F64(Int(food)), y: 360.0 }
  }
}

pub fn node_at(point: Point) -> Node? {
  nodes.first_where(
    node => (node.center().x - point.x).abs() <= card_width / 2.0
      and (node.center().y - point.y).abs() <= card_height / 2.0
  )
}

pub fn link_to(from: Visitor, target: Node) -> Link {
  match target {
    :visitor(victim) => :scares(from, victim)
    :food(food) => :takes(from, food)
  }
}

// A link's curve leaves its start and reaches its end vertically, so every arrowhead points down.
pub data Curve { start: Point, end: Point, start_bend: F64, end_bend: F64 }

pub fn curve_of(link: Link) -> Curve {
  match link {
    :takes(taker, food) => diet_curve(taker, food)
    :scares(bully, victim) => scare_curve(bully, victim)
  }
}

// The ends fan out along a card's edge, so that no two links share one. Each visitor's fan leans
// toward the middle, which leaves room for the label "takes" beside the sweeper's.
fn diet_curve(taker: Visitor, food: Food) -> Curve {
  (from, to) = (Node.visitor(taker).center(), Node.food(food).center())
  lean = 8.0 * F64(2 - Int(taker))
  Curve {
    start: Point { x: from.x + lean + 8.0 * F64(Int(food)) - 12.0, y: from.y + card_height / 2.0 },
    end: Point { x: to.x + 12.0 * F64(Int(taker) - 2), y: to.y - card_height / 2.0 - 8.0 },
    start_bend: 24.0,
    end_bend: -30.0,
  }
}

// A longer scare arches higher, and lands nearer the middle of its cards.
fn scare_curve(bully: Visitor, victim: Visitor) -> Curve {
  (from, to) = (Node.visitor(bully).center(), Node.visitor(victim).center())
  span = F64(Int(victim) - Int(bully))
  (top, inset, rise) = (from.y - card_height / 2.0, 36.0 - 10.5 * span, 14.0 + 25.0 * span)
  Curve {
    start: Point { x: from.x + 30.0 - 5.0 * span, y: top },
    end: Point { x: to.x - inset, y: top - 8.0 },
    start_bend: -rise,
    end_bend: 8.0 - rise,
  }
}

pub fn Curve.path(self) -> Text {
  (from, to) = (@start, @end)
  "M{from.x} {from.y} C{from.x} {from.y + @start_bend} {to.x} {to.y + @end_bend} {to.x} {to.y}"
}
