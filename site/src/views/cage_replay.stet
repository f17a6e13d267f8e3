// A cage during a replay, with a log of each visit so far.
import ../art/cage_frame { CageFrame }
import ../art/figures { Portrait }
import ../art/scraps { Morsel }
import ../art/stage { Stage }
import ../choreography { Actor, dawn, frame_at }
import ../playback
import ../rules/cast { Food }
import ../rules/notebook { Entry }
import ../rules/story { Bite }
import ../words
import ./room { Room, RoomForRows }

// A cage has at most 24 scraps, so only two of the three parts can have two digits. Which digits
// doesn't matter, since the tally's are all as wide as each other.
const longest_tally = "10 eaten + 10 swept + 4 left = 24"

pub view CageReplay(entry: Entry) {
  live frame = frame_at(playback.played_web, entry.cage, playback.clock)
  live tally = @frame.tally()
  live is_wrong = playback.clock >= dawn and not entry.fits(playback.played_web)

  <CageFrame cage={entry.cage} letter={entry.spot.letter} label="Cage {entry.spot.letter} by night">
    <Stage frame={@frame}/>
  </CageFrame>
  <div class="cage-card light">
    <RoomForRows rows={@frame.actors.size} class="log">
      <ol>
        for actor in @frame.actors {
          <li class.waiting={not actor.has_arrived}>
            <Portrait visitor={actor.visitor}/>
            <span class="sr-only">"{actor.visitor.label}: "</span>
            if actor.has_arrived {
              <Doings actor={actor} taken={@frame.taken_by(actor.visitor)}/>
            } else {
              "due at {actor.visitor.hour}"
            }
          </li>
        }
      </ol>
    </RoomForRows>
    <p class="tally">
      <Room longest={longest_tally}>
        "{@tally.eaten} eaten + {@tally.swept} swept + {@tally.left} left = {entry.cage.scraps()}"
      </Room>
    </p>
    if @is_wrong { <p class="mismatch">"Not what you counted"</p> }
  </div>
}

view Doings(actor: Actor, taken: [Bite]) {
  match actor.visit {
    :shut_out => <span class="muted">"shut out"</span>
    :scared(bullies) => <span class="danger">
      "scared off by {words.listed(bullies.map(it => it.name.text()))}"
    </span>
    :came(bites) if bites.is_empty() => "came, and took nothing"
    :came(_) if taken.is_empty() => "came in"
    :came(_) => {
      if actor.visitor == :sweeper { "swept up" } else { "ate" }
      for food in Food.all {
        amount = taken.count(bite => bite.food == food)
        if amount > 0 {
          <b>" {amount}"<span class="sr-only">" {food.name}"</span><Morsel food={food}/></b>
        }
      }
    }
  }
}
