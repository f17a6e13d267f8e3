// The square itself: the sky, the houses and the three cages.
import ../art/skyline { Skyline }
import ../choreography
import ../game
import ../playback
import ../rules/notebook { find_repeat }
import ../rules/study { Spot, max_nights }
import ./cage_count { CageCount }
import ./cage_replay { CageReplay }
import ./cage_setup { CageSetup }
import ./next_step { NextStep }
import ./replay_controls { ReplayControls }
import ./suggestion_bar { SuggestionBar }

type Light = dusk | dark | dawn

// `hour` is what the clock on the tower shows.
data Sky { light: Light, hour: F64, heading: Text }

live passed = game.current.nights.size

live sky = if playback.showing is some(replay) {
  Sky {
    light: if playback.clock < choreography.dawn { :dark } else { :dawn },
    hour: 8.0 + 2.0 * playback.clock,
    heading: "Night {replay.night}, {replay.version.label}",
  }
} else if game.current.phase != :dusk {
  Sky { light: :dawn, hour: 6.0, heading: "Dawn after night {@passed}" }
} else if game.is_dark {
  Sky { light: :dark, hour: 12.0, heading: "Night {@passed + 1} of {max_nights}" }
} else {
  Sky { light: :dusk, hour: 7.0, heading: "Night {@passed + 1} of {max_nights}" }
}

pub view Scene() {
  <section id="square" class="scene at-{@sky.light.name}" aria-label="The square" tabindex="-1">
    <div class="sky">
      <Skyline hour={@sky.hour}/>
      <h2>{@sky.heading}</h2>
    </div>
    if playback.showing is some(replay) {
      <div class="cages"><Replays night={replay.night}/></div>
      <ReplayControls replay={replay}/>
    } else {
      <div class="cages" inert={game.is_dark}>
        if game.current.phase == :dusk { <Setups/> } else { <Counts/> }
      </div>
      <NextStep/>
      if game.current.phase == :dusk { <SuggestionBar/> }
    }
  </section>
}

view Replays(night: Int) {
  for entry in game.entries.filter(it => it.night == night) key entry.spot {
    <div class="cage" data-spot={entry.spot.name}><CageReplay entry={entry}/></div>
  }
}

view Setups() {
  for spot in Spot.all {
    <div class="cage" data-spot={spot.name}>
      <CageSetup
        letter={spot.letter}
        planned={game.current.plan.cage(spot)}
        repeat={find_repeat(game.entries, game.current.plan.cage(spot))}
        on.change={game.set_cage(spot, value)}
      />
      if game.is_dark { <Eyes/> }
    </div>
  }
}

view Counts() {
  for entry in game.entries.filter(it => it.night == @passed) key entry.spot {
    <div class="cage" data-spot={entry.spot.name}><CageCount entry={entry}/></div>
  }
}

// These are the same at every cage, so they give nothing away.
view Eyes() {
  <svg class="eyes" viewBox="0 0 260 232" aria-hidden="true">
    for (x, y) in [(40, 205), (150, 214), (222, 198)] key x {
      <g><ellipse cx={x} cy={y} rx="3" ry="4.5"/><ellipse cx={x + 12} cy={y} rx="3" ry="4.5"/></g>
    }
  </svg>
}
