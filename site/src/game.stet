// The study that's being played, which is saved in the browser after every move.
import storage
import widgets/toasts
import ./rules/cage { Cage }
import ./rules/census { count_fitting_webs }
import ./rules/chart { Mark }
import ./rules/hint { Hint, find_hint }
import ./rules/history { History }
import ./rules/notebook
import ./rules/secret { Secret }
import ./rules/square { Square }
import ./rules/study { Night, Spot, Study }
import ./rules/suggestion { suggest }
import ./rules/web { Link, Web }
import ./words

// This square's animals behave much as one would guess, and its first night runs backward.
const first_square = Square { place: :village, number: 216 }

const darkness = 2.6s

live saved = storage.slot("study", Study(first_square), on.outside_change: note_replacement())

// How often the study has been replaced, by a fresh start or by another tab's move. The square
// doesn't show that, since it may be the same one.
pub var replacements = 0

pub live current = @saved.value
pub live is_dark = pass_night.running

// This tab's own changes. They aren't saved, so a reload leaves nothing to undo.
var history = History()
pub live can_undo = not @history.steps.is_empty() and not @is_dark

// The square and the entries have values of their own, so that what follows from them isn't redone
// after every move.
live studied = @current.square
live secret = Secret(@studied)
live disclosed = @secret.disclose(@current)

pub live chart = @current.chart()
pub live entries = @disclosed.entries
pub live surprises = notebook.surprises(@entries)
pub live fitting_webs = count_fitting_webs(@entries)

// The views only get the hidden web from here, once the player's own can't be changed.
pub live revealed: Web? = @disclosed.revealed

// What "Hint" last answered, until the chart or the notebook changes.
var answered: Hint? = none

// A tab that was frozen can wake to a fresh study with the same notebook, which hasn't paid for it.
pub live answer: Hint? = if @answered is some(:named(_, _)) and not @current.is_helped {
  none
} else {
  @answered
}

task forget_answer {
  restart on @entries, @chart

  @answered = none
}

// A night that's falling is called off, and the history and an undo's message are dropped, since
// they were all meant for the old study.
fn note_replacement() {
  pass_night.stop()
  tell_of_undo.stop()
  @history = History()
  @replacements += 1
}

// A tab that was frozen has missed what other tabs saved, and its move was meant for the study that
// it shows. So the move is only made if that's still the saved one.
fn make(move: pure fn(edit Study)) -> ignorable Bool {
  tell_of_undo.stop()
  shown = copy @current
  is_made = @saved.change(it => {
    if it != shown { return false }
    move(edit it)
    true
  })

  if not is_made {
    toasts.show("That wasn't done, since the study had changed in another tab.")
  }

  is_made
}

// Makes a move within the study, and tells the history of it.
fn play(move: pure fn(edit Study)) -> ignorable Bool {
  before = copy @current
  is_made = make(move)
  if is_made { @history.note(before, @current) }
  is_made
}

pub fn set_cage(spot: Spot, changed: Cage) { play(it => it.set_cage(spot, changed)) }

pub action pass_night() {
  skip if running

  await sleep(darkness)
  play(it => it.pass_night())
}

pub fn begin_evening() { play(it => it.begin_evening()) }

pub fn toggle_link(link: Link) { play(it => it.toggle_link(link)) }

pub fn set_mark(link: Link, mark: Mark) { play(it => it.set_mark(link, mark)) }

// A link is only named once the study has been saved as having taken help.
pub fn ask_for_hint() {
  found = find_hint(@entries, @chart)
  if play(it => if found is :named(_, _) { it.take_hint() }) { @answered = found }
}

// Returns the cages, or none if only one web is left.
pub fn suggest_cages() -> Night? {
  suggested = suggest(@entries)
  if suggested is some(night) { play(it => it.take_suggestion(night)) }
  suggested
}

pub fn undo() {
  if not @can_undo { return }
  changed = copy @current
  var restored = copy changed
  @history.undo(edit restored)
  if make(it => it = copy restored) { tell_of_undo(words.undone(changed, restored)) }
}

// The message goes at the next move, which could make it false. Only a toast with a button can be
// taken down like that, so this one has an empty button, which style.css hides.
action tell_of_undo(message: Text) {
  restart if running

  _ = await toasts.show_with_button(message, "", kind: :success, duration: 5s)
}

pub fn present() { play(it => it.present()) }

pub fn start(chosen: Square) {
  note_replacement()
  make(it => it = Study(chosen))
}
