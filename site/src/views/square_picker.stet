// The dialog that starts a study of another square.
import widgets/dialog
import ../game
import ../rules/square { Place, Square, SquareNumber, max_number }

table blurb(place: Place) -> Str {
  :village => "Simple diets, and a couple of scares."
  :town    => "Wider diets, and twice as many scares."
  :city    => "A tangle. One animal eats nothing, and is only known by whom it scares."
}

// Any number but the current square's, whose answer the player may have seen.
fn fresh_number() -> SquareNumber {
  (game.current.square.number + Random.below(max_number - 1)) % max_number + 1
}

pub view SquarePicker(on.close) {
  var place = game.current.square.place
  var number: SquareNumber? = fresh_number()

  fn start() {
    chosen = @number else return
    game.start(Square { place: @place, number: chosen })
    Window.scroll_into_view("square")
    on.close()
  }

  <dialog.Dialog aria-labelledby="picker-title" on.close={on.close()}>
    <h2 id="picker-title">"Study a new square"</h2>
    <form on.submit={start()}>
      <div class="places" role="radiogroup" aria-label="Kind of square">
        for choice in Place.all {
          <label>
            <input
              type="radio"
              name="place"
              value={choice.name}
              checked={@place == choice}
              on.change={@place = choice}
            />
            <span><b>{choice.label}</b><small>{blurb(choice)}</small></span>
          </label>
        }
      </div>
      <label>
        "Square number"
        <input inputmode="numeric" value={edit @number}/>
        <small>
          "From 1 to {max_number}. A friend who picks the same kind and number gets the same web."
        </small>
      </label>
      if game.current.is_under_way() {
        <p class="alert warning">
          "This throws away your unfinished study of {game.current.square.title()}."
        </p>
      }
      <footer>
        <button type="button" on.click={on.close()}>"Cancel"</button>
        <button class="primary" disabled={@number is none}>"Start"</button>
      </footer>
    </form>
  </dialog.Dialog>
}
