// What "Undo" can take back in this tab, and the message that says what it took back.
//
// The message goes at anything that could make it false: a move, another undo or a replaced study.
import widgets/toasts
import ./rules/history { History }
import ./rules/study { Study }
import ./saving
import ./words

// It isn't saved, so a reload leaves nothing to undo.
var history = History()

pub live has_changes = not @history.steps.is_empty()

pub fn note_move(before: Study, after: Study) {
  show_message.stop()
  @history.note(before, after)
}

pub fn undo_latest() {
  changed = copy saving.saved
  var restored = copy changed
  @history.undo(edit restored)
  if saving.save_without_history(it => it = copy restored) {
    show_message(words.undone(changed, restored))
  }
}

pub fn forget_old_study() {
  show_message.stop()
  @history = History()
}

// Only a toast with a button can be taken down early, so this one has an empty button, which
// style.css hides.
action show_message(message: Text) {
  restart if running

  _ = await toasts.show_with_button(message, "", kind: :success, duration: 5s)
}
