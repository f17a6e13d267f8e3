// The study that's being played: what the views may know of it, and the moves that they can make.
import ./rules/cage { Cage }
import ./rules/census { count_fitting_webs }
import ./rules/chart { Mark }
import ./rules/notebook
import ./rules/secret { Secret }
import ./rules/square { Square }
import ./rules/study { Night, Spot, Study }
import ./rules/web { Link, Web }
import ./saving
import ./undoing

const darkness = 2.6s

pub live current = saving.saved
pub live is_dark = pass_night.running
pub live can_undo = undoing.has_changes and not @is_dark

// The square and the entries have values of their own, so that what follows from them isn't redone
// after every move.
live studied = @current.square
live secret = Secret(@studied)
live disclosed = @secret.disclose(@current)

pub live chart = @current.chart()
pub live entries = @disclosed.entries
pub live surprises = notebook.surprises(@entries)
pub live fitting_webs = count_fitting_webs(@entries)

// The views only get the hidden web from here, once the player's own can't be changed.
pub live revealed: Web? = @disclosed.revealed

// Every move within a study goes through here. It returns false if a stale tab's move was refused.
fn save_with_history(move: pure fn(edit Study)) -> ignorable Bool {
  before = copy @current
  is_made = saving.save_without_history(move)
  if is_made { undoing.note_move(before, @current) }
  is_made
}

pub fn set_cage(spot: Spot, changed: Cage) { save_with_history(it => it.set_cage(spot, changed)) }

pub action pass_night() {
  skip if running

  await sleep(darkness)
  save_with_history(it => it.pass_night())
}

task forget_old_study {
  restart on saving.replacements

  pass_night.stop()
}

pub fn begin_evening() { save_with_history(it => it.begin_evening()) }

pub fn toggle_link(link: Link) { save_with_history(it => it.toggle_link(link)) }

pub fn set_mark(link: Link, mark: Mark) { save_with_history(it => it.set_mark(link, mark)) }

// A free hint changes nothing, but is still a move, so that a stale tab catches up first.
pub fn take_hint(is_free: Bool = false) -> Bool {
  save_with_history(it => if not is_free { it.take_hint() })
}

pub fn take_suggestion(night: Night) { save_with_history(it => it.take_suggestion(night)) }

pub fn undo() {
  if @can_undo { undoing.undo_latest() }
}

pub fn present() { save_with_history(it => it.present()) }

pub fn start(chosen: Square) { saving.start_afresh(chosen) }
