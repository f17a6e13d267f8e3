// The strip under the cages during a replay.
import icons { Icon }
import ../choreography { dawn }
import ../game
import ../playback { Replay }

pub view ReplayControls(replay: Replay) {
  live percent = (playback.clock / dawn * 100.0).round().to_int_clamped(0, 100)

  <footer class="strip">
    <button
      class="lamp"
      aria-label={if playback.is_playing { "Pause" } else { "Play" }}
      on.click={playback.play_or_pause()}
    >
      if playback.is_playing { <Icon name={icons.pause}/> } else { <Icon name={icons.play}/> }
    </button>
    <input
      type="range"
      aria-label="Time of night"
      min="0"
      max="100"
      value={@percent}
      on.input={playback.seek(F64(value) / 100.0 * dawn)}
    />
    <div class="segmented" role="group" aria-label="Night to replay">
      for night in 1..=game.current.nights.size {
        <button
          aria-label="Replay night {night}"
          aria-pressed={night == replay.night}
          on.click={playback.show(night, replay.version)}
        >
          "{night}"
        </button>
      }
    </div>
    if game.revealed is none {
      <p>{replay.version.label}</p>
      <button on.click={playback.close()}>"Back to the cages"</button>
    } else {
      <div class="segmented" role="group" aria-label="Whose version">
        <button
          aria-pressed={replay.version == :truth}
          on.click={playback.show(replay.night, :truth)}
        >
          "True web"
        </button>
        <button
          aria-pressed={replay.version == :sketch}
          on.click={playback.show(replay.night, :sketch)}
        >
          "My web"
        </button>
      </div>
    }
  </footer>
}
