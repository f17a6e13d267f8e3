// The study as it's saved in the browser, which every tab shares.
import storage
import widgets/toasts
import ./rules/square { Square }
import ./rules/study { Study }
import ./undoing

// This square's animals behave much as one would guess, and its first night runs backward.
const first_square = Square { place: :village, number: 216 }

// How often the study has been replaced, by a fresh start or by another tab's move. The square
// doesn't show that, since it may be the same one. Whoever holds something that was meant for the
// old study drops it, in a task `forget_old_study` that restarts on this.
pub var replacements = 0

live slot = storage.slot("study", Study(first_square), on.outside_change: announce_replacement())

pub live saved = @slot.value

fn announce_replacement() {
  @replacements += 1

  // The history can't wait for a task. A tab can catch up and make a move in one press, and the
  // task would then forget that move too.
  undoing.forget_old_study()
}

// Makes a change and saves it, unless this tab is stale. A tab that was frozen has missed what
// other tabs saved, and its change was meant for the study that it shows. So it catches up instead,
// and this returns false.
pub fn save_without_history(change: pure fn(edit Study)) -> ignorable Bool {
  shown = copy @saved
  is_made = @slot.change(it => {
    if it != shown { return false }
    change(edit it)
    true
  })

  if not is_made {
    toasts.show("That wasn't done, since the study had changed in another tab.")
  }

  is_made
}

pub fn start_afresh(chosen: Square) {
  announce_replacement()
  save_without_history(it => it = Study(chosen))
}
