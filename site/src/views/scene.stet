// The square itself: the sky, the houses and the three cages.
import ../art/skyline { Skyline }
import ../game
import ../rules/study { Spot, max_nights }
import ./cage_setup { CageSetup }

pub view Scene() {
  <section class="scene dusk" aria-label="The square">
    <div class="sky">
      <Skyline hour={7.0}/>
      <h2>"Night {game.current.nights.size + 1} of {max_nights}"</h2>
    </div>
    <div class="cages">
      for spot in Spot.all {
        <div class="cage" data-spot={spot.name}>
          <CageSetup
            letter={spot.letter}
            planned={game.current.plan.cage(spot)}
            on.change={game.set_cage(spot, value)}
          />
        </div>
      }
    </div>
  </section>
}
