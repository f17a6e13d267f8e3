import icons { Icon }
import widgets/dialog
import widgets/shortcuts
import widgets/toasts
import ./game
import ./rules/study { Study }
import ./saving
import ./views/field_notes { FieldNotes }
import ./views/how_to_play { HowToPlay }
import ./views/scene { Scene }
import ./views/square_picker { SquarePicker }
import ./views/web_panel { WebPanel }

// Presenting can't be undone, so the page never does it unasked.
claim before Study.present(_) { dialog.confirm returned true }

// Every save goes through the check that the saved study is the one on the screen.
claim never uses Storage.set except [saving.save_without_history]

// Any other move goes through game.save_with_history, so that the history misses no change.
claim never uses saving.save_without_history except [game.save_with_history, game.undo, game.start]

type Popup = how_to_play | new_square

const commands = [shortcuts.Command { id: "undo", label: "Undo", keys: "mod+z" }]

view Page() {
  var popup: Popup? = none
  var listener = shortcuts.Listener()

  // There's no redo, so keys that are held too long mustn't run through the whole history.
  fn press(event: KeyEvent) {
    if @listener.press(event, commands) is not none and not event.repeat { game.undo() }
  }

  <div class="page dark" on.keydown={press(event)}>
    <header>
      <hgroup>
        <h1>"Who Eats the Leftovers"</h1>
        <p>{game.current.square.title()}</p>
      </hgroup>
      <div class="tools">
        <button
          disabled={not game.can_undo}
          aria-keyshortcuts="Control+Z Meta+Z"
          on.click={game.undo()}
        >
          <Icon name={icons.undo_2}/>"Undo"
        </button>
        <button class="ghost" on.click={@popup = :how_to_play}>
          <Icon name={icons.book_open}/>"How to play"
        </button>
        <button class="ghost" on.click={@popup = :new_square}>
          <Icon name={icons.map}/>"New square"
        </button>
      </div>
    </header>
    <main>
      <Scene/>
      <FieldNotes/>
      <WebPanel on.move_on={@popup = :new_square}/>
    </main>
    <div class="light">
      if @popup == :how_to_play { <HowToPlay on.close={@popup = none}/> }
      if @popup == :new_square { <SquarePicker on.close={@popup = none}/> }
      <dialog.ConfirmDialog/>
      <toasts.ToastList/>
    </div>
  </div>
}
