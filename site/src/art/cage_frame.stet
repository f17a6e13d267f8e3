// A wire cage, with a shelf of plates above a door for each visitor.
import ../layout { door_x, floor_y, plate_x, shelf_y }
import ../rules/cage { Cage }
import ../rules/cast { Food, Visitor }
import ./figures { Figure }

const dome = "M9 186 V72 Q9 24 130 24 Q251 24 251 72 V186 z"

// `children` are drawn in front of the cage.
pub view CageFrame(cage: Cage, letter: Str, label: Str, children: view()) {
  <svg class="cage-picture" viewBox="0 0 260 232" role="img" aria-label={label}>
    <ellipse cx="130" cy={floor_y + 5.0} rx="130" ry="10" fill="#0004"/>
    <path d={dome} fill="#262540" fill-opacity="0.88"/>
    <g fill="none" stroke="#d8b26a" stroke-opacity="0.28">
      for bar in 1..12 {
        x = 10 + bar * 20
        <path d="M{x} {shelf_y} V72 Q{x} 32 {130 + (x - 130) / 3} 25"/>
      }
      <path d="M9 72 H251"/>
    </g>
    <rect x="9" y={shelf_y} width="242" height={floor_y - shelf_y} fill="#b9834f"/>
    <path d={dome} fill="none" stroke="#d8b26a" stroke-width="3.5"/>
    <rect x="4" y={shelf_y} width="252" height="6" rx="3" fill="#e2b97b"/>
    <rect x="4" y={floor_y} width="252" height="6" rx="3" fill="#7d5537"/>
    for food in Food.all {
      <path d="M{plate_x(food) - 27.0} {shelf_y - 5.0} h54 l-7 5 h-40 z" fill="#f3efe6"/>
    }
    for visitor in Visitor.all {
      <Door visitor={visitor} is_open={cage.admits(visitor)}/>
    }
    <circle cx="130" cy="18" r="14" fill="#fbf3df" stroke="#d8b26a" stroke-width="3"/>
    <text x="130" y="24" text-anchor="middle" font-size="17" font-weight="700" fill="#3a2d2a">
      {letter}
    </text>
    children()
  </svg>
}

// Its owner's picture is on a sign, so that it isn't taken for a visitor who has come in.
view Door(visitor: Visitor, is_open: Bool) {
  <g
    class="door from-{visitor.name}"
    class.open={is_open}
    transform="translate({door_x(visitor)} {floor_y})"
  >
    <path class="doorway" d="M-20 0 v-29 a20 20 0 0 1 40 0 v29 z"/>
    <path class="grate" d="M-12 0 v-45 M-4 0 v-48 M4 0 v-48 M12 0 v-45 M-20 -12 h40 M-20 -30 h40"/>
    <g class="sign" transform="translate(0 -47)">
      <circle class="plaque" r="12.5"/>
      <g transform="translate(0 8) scale(0.39)"><Figure visitor={visitor}/></g>
    </g>
  </g>
}
