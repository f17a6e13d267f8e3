// The houses and stalls at the back of the square. The style sheet lights them for the hour.

type Roof = gable | stepped | mansard

data House { key left: Int, width: Int, height: Int, roof: Roof, wall: Literal }

const street_level = 200

const houses: List<House> = [
  House { left: -6, width: 84, height: 100, roof: :mansard, wall: "#c98a6b" },
  House { left: 78, width: 66, height: 88, roof: :gable, wall: "#e2c08d" },
  House { left: 144, width: 84, height: 78, roof: :stepped, wall: "#9fb3a0" },
  House { left: 228, width: 72, height: 96, roof: :gable, wall: "#d9a0a0" },
  House { left: 300, width: 90, height: 80, roof: :mansard, wall: "#e8d3ae" },
  House { left: 390, width: 70, height: 92, roof: :stepped, wall: "#b9765f" },
  House { left: 460, width: 84, height: 84, roof: :gable, wall: "#a9b7cf" },
  House { left: 544, width: 62, height: 104, roof: :mansard, wall: "#e2c08d" },
  House { left: 664, width: 80, height: 96, roof: :gable, wall: "#d9a0a0" },
  House { left: 744, width: 78, height: 112, roof: :stepped, wall: "#9fb3a0" },
  House { left: 822, width: 84, height: 94, roof: :mansard, wall: "#c98a6b" },
]

// `hour` is what the tower's clock shows.
pub view Skyline(hour: F64) {
  <svg
    class="skyline"
    viewBox="0 0 900 200"
    preserveAspectRatio="xMidYMax slice"
    aria-hidden="true"
  >
    <g class="stars">
      for i in 0..46 {
        <circle cx={i * 197 % 900} cy={i * i * 31 % 97 + 4} r={if i % 4 == 0 { 1.3 } else { 0.8 }}/>
      }
    </g>
    <path class="moon" d="M770 18 a17 17 0 1 0 15 26 a14.5 14.5 0 0 1 -15 -26"/>
    <circle class="sun" cx="712" cy="62" r="27"/>
    <g class="buildings">
      for house in houses { <Facade house={house}/> }
      <Tower/>
      <Stall left={262} cloth="#c8473f"/>
      <Stall left={562} cloth="#2f7f74"/>
    </g>
    for house in houses { <Windows house={house}/> }
    <TowerClock hour={hour}/>
  </svg>
}

view Facade(house: House) {
  (width, half) = (house.width, house.width / 2)

  <g transform="translate({house.left} {street_level - house.height})">
    <rect width={width} height={house.height} fill={house.wall}/>
    match house.roof {
      :gable => <path
        d="M-3 1 L{half} -30 L{width + 3} 1 z M{width - 20} -8 v-20 h8 v26 z"
        fill="#8c4a3c"
      />
      :mansard => <path
        d="M-2 1 L9 -19 H{width - 9} L{width + 2} 1 z M16 -18 v-9 h8 v9 z"
        fill="#56607d"
      />
      :stepped => <path
        d="M0 1 v-8 h11 v-9 h11 v-9 H{width - 22} v9 h11 v9 h11 v8 z"
        fill={house.wall}
      />
    }
    <rect x={width - 3} width="3" height={house.height} fill="#0002"/>
    <path d="M{half - 8} {house.height} v-16 a8 8 0 0 1 16 0 v16 z" fill="#6b4636"/>
  </g>
}

// The windows are drawn apart from the walls, so that they stay bright when the walls go dark.
view Windows(house: House) {
  for floor in 0..(house.height - 44) / 22 {
    for bay in 0..3 {
      <rect
        class="window"
        class.lit={(house.width / 2 + floor * 2 + bay) % 3 == 0}
        x={house.left + house.width * (bay + 1) / 4 - 5}
        y={street_level - house.height + 8 + floor * 22}
        width="10"
        height="14"
        rx="2"
      />
    }
  }
}

view Tower() {
  <rect x="606" y="52" width="58" height="148" fill="#d8c3a0"/>
  <path d="M600 54 L635 6 L670 54 z" fill="#3f7f78"/>
  <path d="M603 108 h64 v5 h-64 z M629 150 v-20 a6 6 0 0 1 12 0 v20 z" fill="#a38a68"/>
}

view TowerClock(hour: F64) {
  <g transform="translate(635 80)" stroke="#3a2d2a" stroke-linecap="round">
    <circle r="18" fill="#fff3cf" stroke-width="2.5"/>
    <path d="M0 0 V-9" stroke-width="3" transform="rotate({hour * 30.0})"/>
    <path d="M0 0 V-14" stroke-width="1.6" transform="rotate({hour * 360.0})"/>
  </g>
}

view Stall(left: Int, cloth: Literal) {
  <g transform="translate({left} {street_level})">
    <path d="M4 0 v-30 h3 v30 z M69 0 v-30 h3 v30 z M2 -13 h72 v13 h-72 z" fill="#7d5537"/>
    for stripe in 0..7 {
      <path
        d="M{stripe * 11} -39 h11 v11 a5.5 5 0 0 1 -11 0 z"
        fill={if stripe % 2 == 0 { cloth } else { "#f6ead2" }}
      />
    }
  </g>
}
