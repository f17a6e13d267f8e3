// The replay that's showing, if any. Until a web is presented, only the player's own can be played.
import ./choreography { dawn }
import ./game
import ./rules/web { Web }

const turn_ms = 2600.0

pub table Version | label: Str {
  truth           | "as it happened"
  sketch          | "as your web tells it"
}

// `night` counts from 1.
pub data Replay { night: Int, version: Version }

pub var showing: Replay? = none
pub var clock = 0.0
pub var is_playing = false

pub live played_web: Web = if @showing?.version == :truth and game.revealed is some(hidden) {
  hidden
} else {
  game.current.sketch
}

// Someone who has asked for less motion gets the last frame, and can play it if they choose.
pub fn show(night: Int, version: Version) {
  @showing = Replay { night, version }
  @is_playing = not Window.matches_media("(prefers-reduced-motion: reduce)")
  @clock = if @is_playing { 0.0 } else { dawn }
}

// Also brings the top of the square into view, where the heading says whose version it is.
pub fn watch(night: Int, version: Version) {
  show(night, version)
  Window.scroll_to("square")
}

pub fn close() { (@showing, @is_playing) = (none, false) }

pub fn play_or_pause() {
  if @clock >= dawn { @clock = 0.0 }
  @is_playing = not @is_playing
}

pub fn seek(to: F64) { (@clock, @is_playing) = (to, false) }

// The study can move on in another tab too, so this follows its state and not the buttons.
task follow_study {
  restart on game.current.square, game.current.phase, game.current.nights

  if game.revealed is none { close() } else { show(1, :truth) }
}

task run_clock {
  run while @is_playing

  var last_frame = await Window.next_frame()
  loop {
    now = await Window.next_frame()

    // A hidden tab gets no frames, and shouldn't skip ahead when it's shown again.
    @clock = min(@clock + min(now - last_frame, 250.0) / turn_ms, dawn)
    last_frame = now
    if @clock >= dawn { @is_playing = false }
  }
}
