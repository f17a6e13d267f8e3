// Where everyone and everything is at each moment of a replay.
//
// A replay's clock runs from 0 to 5, and each visitor has one unit of it, which is its turn. All of
// this is a function of the clock, so the night can be scrubbed either way.
import ./layout { Point, door_x, floor_y, scrap_home }
import ./rules/cage { Cage }
import ./rules/cast { Visitor }
import ./rules/night { fate_with }
import ./rules/story { Bite, Visit, bites_with, visit_of }
import ./rules/web { Web }

pub const dawn = 5.0

// These are moments within a turn.
const at_door = 0.28
const inside = 0.4
const done = 0.97
const flight = 0.2

const pavement_y = 228.0

// How far `time` has come between two moments, from 0 to 1.
fn progress(time: F64, from: F64, to: F64) -> F64 { ((time - from) / (to - from)).clamp(0.0, 1.0) }

fn between(from: F64, to: F64, part: F64) -> F64 { from + (to - from) * part }

// Rises from 0 to 1 and falls again, as `part` goes from 0 to 1.
fn arch(part: F64) -> F64 { 4.0 * part * (1.0 - part) }

// `facing` is 1 for right and -1 for left.
pub data Pose { at: Point, scale: F64 = 1.0, facing: F64 = 1.0, opacity: F64 = 1.0 }

pub data Actor { key visitor: Visitor, visit: Visit, pose: Pose, has_arrived: Bool }

// `taken` goes from 0 on the plate to 1 when the scrap is gone.
pub data Prop { key bite: Bite, home: Point, at: Point, taken: F64, taker: Visitor? }

pub data Frame { actors: List<Actor>, props: List<Prop> }

pub fn frame_at(web: Web, cage: Cage, clock: F64) -> Frame {
  var frame = Frame { actors: [], props: [] }
  for visitor in Visitor.all {
    (visit, time) = (visit_of(web, cage, visitor), clock - F64(Int(visitor)))
    frame.actors.push(Actor {
      visitor,
      visit,
      pose: pose_of(visitor, visit, time),
      has_arrived: time >= inside,
    })

    if visit is :came(bites) { frame.props.append(in_flight(cage, visitor, bites, time)) }
  }

  for bite in bites_with(web, cage, :left) {
    home = scrap_home(bite.food, cage.pile(bite.food), bite.scrap)
    frame.props.push(Prop { bite, home, at: home, taken: 0.0, taker: none })
  }

  frame
}

// One after another, the scraps leap from their plates to the taker's door.
fn in_flight(cage: Cage, taker: Visitor, bites: [Bite], time: F64) -> List<Prop> {
  List.filled_by(bites.size, order => {
    bite = bites[order]
    start = between(inside, done - flight, F64(order) / F64(bites.size))
    taken = progress(time, start, start + flight)
    home = scrap_home(bite.food, cage.pile(bite.food), bite.scrap)
    at = Point {
      x: between(home.x, door_x(taker) + 8.0, taken),
      y: between(home.y, floor_y - 20.0, taken) - 42.0 * arch(taken),
    }

    Prop { bite, home, at, taken, taker }
  })
}

fn pose_of(visitor: Visitor, visit: Visit, time: F64) -> Pose {
  x = door_x(visitor)
  if time < at_door { return walking(x - 60.0, x, progress(time, 0.0, at_door)) }
  match visit {
    :came(bites) => entering(x, time, is_busy: not bites.is_empty())
    :scared(_) => recoiling(x, time)
    :shut_out => turned_away(x, time)
  }
}

fn walking(from: F64, to: F64, part: F64) -> Pose {
  bounce = 4.0 * (part * 12.5).sin().abs()
  Pose {
    at: Point { x: between(from, to, part), y: pavement_y - bounce },
    opacity: progress(part, 0.0, 0.4),
  }
}

fn entering(x: F64, time: F64, is_busy: Bool = false) -> Pose {
  hop = progress(time, at_door, inside)
  nibble = if is_busy and inside < time < done { 2.0 * (time * 60.0).sin().abs() } else { 0.0 }
  Pose {
    at: Point { x, y: between(pavement_y, floor_y, hop) - 12.0 * arch(hop) - nibble },
    scale: between(1.0, 0.82, hop),
  }
}

// It gets halfway in, leaps back, and stays trembling on the pavement.
fn recoiling(x: F64, time: F64) -> Pose {
  leap = arch(progress(time, at_door, 0.55))
  tremble = if 0.55 < time < done { 1.8 * (time * 160.0).sin() } else { 0.0 }
  Pose {
    at: Point { x: x + tremble, y: pavement_y - 26.0 * leap },
    scale: between(1.0, 0.72, progress(time, inside, 0.55)),
    facing: if time < inside { 1.0 } else { -1.0 },
  }
}

// It tries the bars, and wanders off.
fn turned_away(x: F64, time: F64) -> Pose {
  if time < 0.6 {
    return Pose { at: Point { x, y: pavement_y - 24.0 * arch(progress(time, at_door, 0.5)) } }
  }

  leaving = progress(time, 0.6, done)
  Pose { ..walking(x, x + 60.0, leaving), opacity: 1.0 - leaving }
}

// How the scraps stand at one moment. One that's in the air still counts as left.
pub data Tally { eaten: Int, swept: Int, left: Int }

pub fn Frame.tally(self) -> Tally {
  Tally {
    eaten: @props.count(prop => prop.is_gone() and prop.taker != :sweeper),
    swept: @props.count(prop => prop.is_gone() and prop.taker == :sweeper),
    left: @props.count(prop => not prop.is_gone()),
  }
}

// The scraps that the tally has put down to this visitor so far.
pub fn Frame.taken_by(self, visitor: Visitor) -> List<Bite> {
  @props.filter(prop => prop.is_gone() and prop.taker == visitor).map(prop => prop.bite)
}

pub fn Prop.is_gone(self) -> Bool { @taken >= 1.0 }
