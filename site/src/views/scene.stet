// The square itself: the sky, the houses and the three cages.
import ../art/skyline { Skyline }
import ../game
import ../rules/notebook { find_repeat }
import ../rules/study { Spot, max_nights }
import ./cage_count { CageCount }
import ./cage_setup { CageSetup }
import ./next_step { NextStep }

table Light | clock: F64 {
  dusk      | 7.0
  dark      | 12.0
  dawn      | 6.0
}

live light: Light = if game.is_dark {
  :dark
} else if game.current.phase == :dusk {
  :dusk
} else {
  :dawn
}

live heading = match @light {
  :dawn => "Dawn after night {game.current.nights.size}"
  _ => "Night {game.current.nights.size + 1} of {max_nights}"
}

pub view Scene() {
  <section class="scene at-{@light.name}" aria-label="The square">
    <div class="sky">
      <Skyline hour={@light.clock}/>
      <h2>{@heading}</h2>
    </div>
    <div class="cages" inert={game.is_dark}>
      if @light == :dawn { <Counts/> } else { <Setups/> }
    </div>
    if game.revealed is none { <NextStep/> }
  </section>
}

view Setups() {
  for spot in Spot.all {
    <div class="cage" data-spot={spot.name}>
      <CageSetup
        letter={spot.letter}
        planned={game.current.plan.cage(spot)}
        repeat={find_repeat(game.entries, game.current.plan.cage(spot))}
        on.change={game.set_cage(spot, value)}
      />
      if game.is_dark { <Eyes/> }
    </div>
  }
}

view Counts() {
  for entry in game.entries.filter(it => it.night == game.current.nights.size) key entry.spot {
    <div class="cage" data-spot={entry.spot.name}><CageCount entry={entry}/></div>
  }
}

// These are the same at every cage, so they give nothing away.
view Eyes() {
  <svg class="eyes" viewBox="0 0 260 232" aria-hidden="true">
    for (x, y) in [(40, 205), (150, 214), (222, 198)] key x {
      <g><ellipse cx={x} cy={y} rx="3" ry="4.5"/><ellipse cx={x + 12} cy={y} rx="3" ry="4.5"/></g>
    }
  </svg>
}
