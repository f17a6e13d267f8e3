// The four kinds of scrap. Each is centered on the origin, and is about 18 units wide.
import ../rules/cast { Food }

pub view Scrap(food: Food) {
  match food {
    :bread => <Bread/>
    :cheese => <Cheese/>
    :fish => <Fish/>
    :apple => <Apple/>
  }
}

// A scrap by itself, to stand beside some words.
pub view Morsel(food: Food) {
  <svg class="morsel" viewBox="-10 -10 20 20" aria-hidden="true"><Scrap food={food}/></svg>
}

view Bread() {
  <path
    d="M-6 7 V-1 Q-9 -2 -8 -5 Q-6 -8 0 -8 Q6 -8 8 -5 Q9 -2 6 -1 V7 z"
    fill="#f7e2b5"
    stroke="#b5732e"
    stroke-width="1.8"
    stroke-linejoin="round"
  />
  <path
    d="M-2 -2 h0.1 M2 2 h0.1 M-2 3.5 h0.1"
    stroke="#d9b676"
    stroke-width="1.4"
    stroke-linecap="round"
  />
}

view Cheese() {
  <path d="M-8 7 V-1 L4 -7 L8 -1 V7 z" fill="#f7c531" stroke="#c48f10" stroke-linejoin="round"/>
  <path d="M-7 -1.2 L3.8 -6.3 L7.2 -1.2 z" fill="#ffe681"/>
  <circle cx="-3.5" cy="3" r="1.8" fill="#d39a12"/>
  <circle cx="3.5" cy="2.4" r="1.3" fill="#d39a12"/>
}

view Fish() {
  <path
    d="M9 0 Q3 -9 -4.5 -1.5 L-8.5 -5.5 V5.5 L-4.5 1.5 Q3 9 9 0 z"
    fill="#7cc4dc"
    stroke="#36809e"
    stroke-linejoin="round"
  />
  <path d="M2.5 -3 Q1 0 2.5 3" fill="none" stroke="#36809e" stroke-width="0.8"/>
  <circle cx="5.3" cy="-0.7" r="0.95" fill="#1f3b4a"/>
}

view Apple() {
  <path
    d="M0 -4 Q-7 -7.5 -7.3 0 Q-6.5 8.5 0 7 Q6.5 8.5 7.3 0 Q7 -7.5 0 -4 z"
    fill="#dd4540"
    stroke="#9c2723"
  />
  <path d="M0 -4 Q0.5 -9.5 5.5 -8.5 Q4.5 -4.5 0 -4 z" fill="#62a84a"/>
  <path
    d="M-4.6 0 q0.2 -2.2 2 -2.5"
    fill="none"
    stroke="#ffb3a8"
    stroke-width="1.2"
    stroke-linecap="round"
  />
}
