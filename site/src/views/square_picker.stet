// The dialog that starts a study of another square.
import widgets/dialog
import ../game
import ../rules/square { Place, Square, SquareNumber, max_number }

table blurb(place: Place) -> Str {
  :village => "Simple diets, and a couple of scares."
  :town    => "Wider diets, and twice as many scares."
  :city    => "A tangle. One animal eats nothing, and is only known by whom it scares."
}

// Any number but the current square's, whose answer the player may have seen.
fn fresh_number() -> SquareNumber {
  (game.current.square.number + Random.below(max_number - 1)) % max_number + 1
}

pub view SquarePicker(on.close) {
  var place = game.current.square.place
  var number: SquareNumber? = fresh_number()
  live has_warning = game.current.is_under_way()

  fn start() {
    chosen = @number else return
    game.start(Square { place: @place, number: chosen })
    Window.scroll_into_view("square")
    on.close()
  }

  // The focus starts on a kind of square, where Enter would send the form. So a second press of the
  // key that opened the dialog would throw the study away.
  fn hold_enter(event: KeyEvent) {
    if event.key == "Enter" and @has_warning { event.prevent_default() }
  }

  <dialog.Dialog
    aria-labelledby="picker-title"
    aria-describedby={if @has_warning { some("picker-warning") } else { none }}
    on.close={on.close()}
  >
    <h2 id="picker-title">"Study a new square"</h2>
    <form on.submit={start()}>
      <div
        class="places"
        role="radiogroup"
        aria-label="Kind of square"
        on.keydown={hold_enter(event)}
      >
        for choice in Place.all {
          <label>
            <input
              type="radio"
              name="place"
              value={choice.name}
              checked={@place == choice}
              on.change={@place = choice}
            />
            <span><b>{choice.label}</b><small>{blurb(choice)}</small></span>
          </label>
        }
      </div>
      <label>
        "Square number"
        <input inputmode="numeric" value={edit @number}/>
        <small>
          "From 1 to {max_number}. A friend who picks the same kind and number gets the same web."
        </small>
      </label>
      if @has_warning {
        <p id="picker-warning" class="alert warning">
          "This throws away your unfinished study of {game.current.square.title()}."
        </p>
      }
      <footer>
        <button type="button" on.click={on.close()}>"Cancel"</button>
        <button class="primary" disabled={@number is none}>"Start"</button>
      </footer>
    </form>
  </dialog.Dialog>
}
