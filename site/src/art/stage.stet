// One frame of a replay, to draw in front of a cage.
import ../choreography { Actor, Frame, Prop }
import ../layout { door_x, floor_y }
import ../rules/cast { Visitor }
import ./figures { Figure }
import ./piles { Trace }
import ./scraps { Scrap }

pub view Stage(frame: Frame) {
  for actor in frame.actors {
    if actor.has_arrived and actor.visit is :scared(bullies) {
      for bully in bullies { <Threat bully={bully} victim={actor.visitor}/> }
    }
  }
  for actor in frame.actors {
    if actor.pose.opacity > 0.0 { <Player actor={actor}/> }
  }
  for prop in frame.props {
    if prop.taken > 0.0 { <Trace at={prop.home}/> }
    if not prop.is_gone() { <Flying prop={prop}/> }
  }
}

view Player(actor: Actor) {
  pose = actor.pose

  <g
    class="actor"
    data-visitor={actor.visitor.name}
    transform="translate({pose.at.x} {pose.at.y})"
    opacity={pose.opacity}
  >
    // The glow keeps a dark animal from being lost against the cobbles.
    <g class="glowing" transform="scale({pose.scale * pose.facing} {pose.scale})">
      <Figure visitor={actor.visitor}/>
    </g>
    if actor.has_arrived and actor.visit is :scared(_) {
      <circle cx="13" cy="-31" r="7.5" fill="#ff5d52"/>
      <path d="M13 -35 v4 m0 4 v0.1" stroke="#fff" stroke-width="2.4" stroke-linecap="round"/>
    }
  </g>
}

view Threat(bully: Visitor, victim: Visitor) {
  (from, to) = (door_x(bully), door_x(victim) - 19.0)

  <path
    class="threat"
    d="M{from} {floor_y + 3.0} Q{from} 216 {to} 216"
    fill="none"
    stroke="#ff5d52"
    stroke-width="3"
    stroke-dasharray="5 5"
    stroke-linecap="round"
  />
}

view Flying(prop: Prop) {
  <g
    class="scrap"
    data-food={prop.bite.food.name}
    transform="translate({prop.at.x} {prop.at.y}) rotate({prop.taken * 200.0}) scale({1.0 - 0.5 * prop.taken.pow(3.0)})"
  >
    <Scrap food={prop.bite.food}/>
  </g>
}
