// The two kinds of help that cost a star: hints and suggested cages.
import ./game
import ./rules/hint { Hint, find_hint }
import ./rules/study { Night }
import ./rules/suggestion { suggest }

var last_asked: Hint? = none

// A hint goes for good when the notebook or the chart changes.
task forget_hint {
  restart on game.entries, game.chart

  @last_asked = none
}

// It's also hidden from a study that hasn't paid for it. A tab that was frozen can wake to a fresh
// study with the same notebook and chart.
pub live shown_hint: Hint? = if @last_asked is some(:named(_, _)) and not game.current.is_helped {
  none
} else {
  @last_asked
}

// A link is only named once the study has been saved as having taken help.
pub fn ask_for_hint() {
  found = find_hint(game.entries, game.chart)
  if game.take_hint(is_free: found is :nothing(_)) { @last_asked = found }
}

// Returns the cages, or none if only one web is left.
pub fn suggest_cages() -> Night? {
  suggested = suggest(game.entries)
  if suggested is some(night) { game.take_suggestion(night) }
  suggested
}
