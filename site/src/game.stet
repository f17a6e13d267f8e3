// The study that's being played: what the views may know of it, and the moves that they can make.
import ./rules/cage { Cage }
import ./rules/census { count_fitting_webs }
import ./rules/chart { Mark }
import ./rules/hint { Hint, find_hint }
import ./rules/history { History }
import ./rules/notebook
import ./rules/secret { Secret }
import ./rules/square { Square }
import ./rules/study { Night, Spot, Study }
import ./rules/suggestion { suggest }
import ./rules/web { Link, Web }
import ./saving
import ./undoing

const darkness = 2.6s

pub live current = saving.saved
pub live is_dark = pass_night.running
pub live can_undo = undoing.has_changes and not @is_dark

// The square and the entries have values of their own, so that what follows from them isn't redone
// after every move.
live studied = @current.square
live secret = Secret(@studied)
live disclosed = @secret.disclose(@current)

pub live chart = @current.chart()
pub live entries = @disclosed.entries
pub live surprises = notebook.surprises(@entries)
pub live fitting_webs = count_fitting_webs(@entries)

// The views only get the hidden web from here, once the player's own can't be changed.
pub live revealed: Web? = @disclosed.revealed

// What "Hint" last answered, until the chart or the notebook changes.
var answered: Hint? = none

// A tab that was frozen can wake to a fresh study with the same notebook, which hasn't paid for it.
pub live answer: Hint? = if @answered is some(:named(_, _)) and not @current.is_helped {
  none
} else {
  @answered
}

task forget_answer {
  restart on @entries, @chart

  @answered = none
}

// Every move within a study goes through here. It returns false if a stale tab's move was refused.
fn save_with_history(move: pure fn(edit Study)) -> ignorable Bool {
  before = copy @current
  is_made = saving.save_without_history(move)
  if is_made { undoing.note_move(before, @current) }
  is_made
}

pub fn set_cage(spot: Spot, changed: Cage) { save_with_history(it => it.set_cage(spot, changed)) }

pub action pass_night() {
  skip if running

  await sleep(darkness)
  save_with_history(it => it.pass_night())
}

task forget_old_study {
  restart on saving.replacements

  pass_night.stop()
}

pub fn begin_evening() { save_with_history(it => it.begin_evening()) }

pub fn toggle_link(link: Link) { save_with_history(it => it.toggle_link(link)) }

pub fn set_mark(link: Link, mark: Mark) { save_with_history(it => it.set_mark(link, mark)) }

// A link is only named once the study has been saved as having taken help.
pub fn ask_for_hint() {
  found = find_hint(@entries, @chart)
  if save_with_history(it => if found is :named(_, _) { it.take_hint() }) { @answered = found }
}

// Returns the cages, or none if only one web is left.
pub fn suggest_cages() -> Night? {
  suggested = suggest(@entries)
  if suggested is some(night) { save_with_history(it => it.take_suggestion(night)) }
  suggested
}

pub fn undo() {
  if @can_undo { undoing.undo_latest() }
}

pub fn present() { save_with_history(it => it.present()) }

pub fn start(chosen: Square) { saving.start_afresh(chosen) }
