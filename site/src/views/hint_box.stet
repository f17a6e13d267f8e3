// The button that asks for a hint, with its price and its answer.
import icons { Icon }
import ../art/scraps { Morsel }
import ../game
import ../help
import ../rules/cast { Food }
import ../rules/notebook { Entry }
import ../words
import ./guest_list { GuestList }
import ./room { RoomForRows }

// An answer's sentence takes up to this many rows on a phone. Each of its cages takes one more.
const sentence_rows = 3

fn nothing_to_name(open_links: Int) -> Text {
  "There's nothing to name: your chart has all that the notebook settles. {open_links.with_noun("link is", "links are")} open."
}

pub view HintBox(is_ready: Bool) {
  // A mark makes the answer go, so the room of the tallest one so far is kept.
  var rows = 0

  fn ask() {
    help.ask_for_hint()
    cages = if help.shown_hint is some(:named(_, evidence)) { evidence.size } else { 0 }
    @rows = max(@rows, sentence_rows + cages)
    Window.scroll_into_view("hints")
  }

  <div id="hints" class="hints">
    <div class="ask">
      <button disabled={not is_ready} aria-describedby="hint-price" on.click={ask()}>
        <Icon name={icons.lightbulb}/>"Hint"
      </button>
      <small id="hint-price">
        if game.current.is_helped {
          {words.help_was_used}
        } else {
          "If a hint names a link, this study earns two stars at most."
        }
      </small>
    </div>
    <RoomForRows rows={@rows} class="answer" role="status">
      match help.shown_hint {
        none => {}
        some(:nothing(open_links)) => <p>{nothing_to_name(open_links)}</p>
        some(:named(fact, evidence)) => {
          <p>
            {words.shown_by(evidence)}
            " that "
            <b>{words.link_in_chart(fact.link, is_there: fact.is_there)}</b>
            "."
          </p>
          <ul aria-label="Scraps left at dawn in those cages">
            for entry in evidence key entry.tag() { <Evidence entry={entry}/> }
          </ul>
        }
      }
    </RoomForRows>
  </div>
}

view Evidence(entry: Entry) {
  <li>
    <b>{entry.tag()}</b>
    <GuestList cage={entry.cage}/>
    for food in Food.all {
      <span class="left">
        <Morsel food={food}/>
        <span class="sr-only">" {food.name} "</span>
        <b>"{entry.left(food)}"</b>
        " of {entry.cage.pile(food)}"
      </span>
    }
  </li>
}
