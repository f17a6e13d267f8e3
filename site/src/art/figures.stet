// The five visitors. Each faces right, with its feet at the origin, and is about 44 units wide.
import ../rules/cast { Visitor }

pub view Figure(visitor: Visitor) {
  match visitor {
    :sweeper => <Sweeper/>
    :cats => <Cat/>
    :pigeons => <Pigeon/>
    :mice => <Mouse/>
    :ants => <Ant/>
  }
}

// A figure by itself, to stand beside some words.
pub view Portrait(visitor: Visitor) {
  <svg class="portrait" viewBox="-27 -50 54 54" aria-hidden="true"><Figure visitor={visitor}/></svg>
}

view Sweeper() {
  <g stroke-linecap="round" stroke-linejoin="round">
    <path d="M-11 -14 L-12 -2 M-4 -14 L-2 -2" stroke="#2c3a5c" stroke-width="5.5"/>
    <path d="M-13 -1 h4 M-3 -1 h5" stroke="#2b211f" stroke-width="3.5"/>
    <rect x="-16" y="-32" width="17" height="20" rx="5.5" fill="#2f9270"/>
    <path d="M-16 -20 h17" stroke="#f5e663" stroke-width="3" stroke-linecap="butt"/>
    <circle cx="-6" cy="-38" r="7" fill="#e0a77c"/>
    <path d="M-13.5 -40 a7.3 7.3 0 0 1 14.5 -1 l4.5 1.5 z" fill="#1f6a51"/>
    <circle cx="-2.5" cy="-37.5" r="1.1" fill="#2b211f"/>
    <path d="M2 -34 L15 -9" stroke="#8a5a2b" stroke-width="2.6"/>
    <path d="M11 -10 l7 -3.5 l7 12.5 h-13 z" fill="#e9b949" stroke="#b9852a"/>
    <path d="M-7 -27 Q-1 -20 6 -24" fill="none" stroke="#1f6a51" stroke-width="4.5"/>
    <circle cx="7" cy="-24.5" r="2.6" fill="#e0a77c"/>
  </g>
}

view Cat() {
  <g stroke-linecap="round" stroke-linejoin="round">
    <path
      d="M-10 -4 Q-24 -4 -21 -17 Q-19 -24 -22 -29"
      fill="none"
      stroke="#d9772b"
      stroke-width="4.5"
    />
    <path d="M-13 0 Q-17 -20 0 -27 L12 -24 Q15 -10 13 0 z" fill="#e88a3a"/>
    <path d="M4 0 Q1 -14 7 -23 Q14 -14 12 0 z" fill="#fde8cf"/>
    <path d="M-12 -12 l6 1 M-9 -19 l5 2.5 M-13 -6 h5" stroke="#b85c1a" stroke-width="2"/>
    <path d="M-3 -34 L-3 -46 L5 -39 z M18 -34 L18 -46 L10 -39 z" fill="#d9772b" stroke="#d9772b"/>
    <ellipse cx="7.5" cy="-31" rx="11.5" ry="9.5" fill="#e88a3a"/>
    <path d="M4 -33.5 v2 M13 -33.5 v2" stroke="#2b211f" stroke-width="2.4"/>
    <path d="M7 -28.5 h3.4 l-1.7 2 z" fill="#8c3b2e" stroke="#8c3b2e"/>
    <path
      d="M16 -28 l7 -1 M16 -26 l6 2 M1 -28 l-7 -1 M1 -26 l-6 2"
      stroke="#7a4a22"
      stroke-width="0.7"
    />
  </g>
}

view Pigeon() {
  <g stroke-linecap="round" stroke-linejoin="round">
    <path d="M-1 -9 v8 h4 M5 -9 v8 h4" fill="none" stroke="#e06a6a" stroke-width="1.8"/>
    <path
      d="M-24 -14 L-8 -24 Q2 -27 5 -33 L17 -31 Q21 -8 1 -7 Q-9 -7 -13 -11 L-23 -10 z"
      fill="#8499c4"
    />
    <path d="M4.5 -30 L17.3 -29 L17.5 -22 Q9 -20 2 -26 z" fill="#4aa596"/>
    <circle cx="11" cy="-34" r="6.6" fill="#5f76a8"/>
    <path d="M17 -36 l6 2.6 l-6 1.4 z" fill="#f0b35a"/>
    <circle cx="13" cy="-35.4" r="2" fill="#ffd9a0"/>
    <circle cx="13.3" cy="-35.4" r="1.1" fill="#2b211f"/>
    <path d="M-17 -16 Q-4 -28 6 -20 Q5 -8 -17 -16 z" fill="#b5c3e0"/>
    <path d="M-8 -20 l2 6 M-3 -22 l2 8" stroke="#4b5d8a" stroke-width="1.7"/>
  </g>
}

view Mouse() {
  <g stroke-linecap="round" stroke-linejoin="round">
    <path
      d="M-14 -5 Q-25 -4 -22 -15 Q-19 -24 -24 -28"
      fill="none"
      stroke="#e39aa5"
      stroke-width="1.8"
    />
    <circle cx="11" cy="-25" r="5.5" fill="#8d7580"/>
    <path d="M-16 -2 Q-18 -24 0 -23 Q13 -23 23 -10 Q16 -3 8 -2 z" fill="#a8919b"/>
    <circle cx="2" cy="-25" r="7.5" fill="#a8919b"/>
    <circle cx="2.4" cy="-25" r="4.8" fill="#f3b9c1"/>
    <circle cx="13.5" cy="-14" r="1.6" fill="#2b211f"/>
    <circle cx="23" cy="-10" r="2.1" fill="#e06a83"/>
    <path d="M-10 -1 h6 M5 -1 h5" stroke="#e39aa5" stroke-width="2.6"/>
    <path d="M19 -8 l4 5 M17 -8 l0 6" stroke="#5d4c54" stroke-width="0.6"/>
  </g>
}

view Ant() {
  <g fill="#a8392b" stroke-linecap="round" stroke-linejoin="round">
    <path
      d="M-1 -14 L-8 -7 L-12 0 M1 -14 L2 -6 L-1 0 M3 -14 L10 -8 L13 0 M13 -25 L12 -33 L17 -37 M16 -25 L19 -31 L24 -32"
      fill="none"
      stroke="#6f2218"
      stroke-width="1.8"
    />
    <ellipse cx="-13" cy="-17" rx="10" ry="7.5" transform="rotate(-12 -13 -17)"/>
    <ellipse cx="1.5" cy="-16.5" rx="6.5" ry="4.6"/>
    <circle cx="13.5" cy="-20" r="6.8"/>
    <path d="M-18 -20 q3 -3 7 -2" fill="none" stroke="#d9796a" stroke-width="1.6"/>
    <circle cx="15.6" cy="-21" r="2.3" fill="#fff"/>
    <circle cx="16.3" cy="-21" r="1.2" fill="#2b211f"/>
  </g>
}
