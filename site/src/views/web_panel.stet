// The sheet of paper that has the player's web on it.
import browser
import widgets/dialog
import ../game
import ../playback
import ../rules/standing { Standing, standing_of }
import ./board { Board }
import ./hint_box { HintBox }
import ./link_chart { LinkChart }
import ./report { Report }

live fitting = game.entries.count(entry => entry.fits(game.current.sketch))
live is_ready = game.current.can_present() and not game.is_dark

table doubts(standing: Standing) -> Str {
  :misfit              => "It doesn't fit every cage in your notebook yet."
  :could_not_be_hidden => "It fits your notebook, but it has a link that no cage could show, or several visitors who take nothing."
  :one_of_several      => "It fits your notebook, but it isn't the only web that does."
  :certain             => "It fits your notebook, and no other web that could be hidden does."
}

action ask_to_present() {
  skip if running

  standing = standing_of(game.current.sketch, game.entries, game.fitting_webs)
  detail = "{doubts(standing)} Presenting it ends the study, and shows what really happened."
  asked_about = copy game.current
  is_sure = await dialog.confirm(
    "Present this web?",
    detail: detail,
    accept: "Present it",
    decline: "Not yet",
  )

  // Another tab may have changed the study while the question was open.
  if is_sure and game.current == asked_about { game.present() }
}

// The browser scrolls to the focus just once, by as much as it's out of view. While the sheet is
// stuck to the window, that doesn't move it. So this scrolls on until there's no further to go.
fn reveal_focus() {
  control = document.active_element else return
  loop {
    before = window.scroll_y
    control.scroll_into_view(block: :nearest)
    if (window.scroll_y - before).abs() < 1.0 { return }
  }
}

pub view WebPanel(on.move_on) {
  <section
    class="sheet web-panel light"
    aria-labelledby="web-title"
    on.keyup={if event.key == "Tab" { reveal_focus() }}
  >
    if game.revealed is some(hidden) {
      <Report presented={game.current} hidden={hidden}/>
      <footer>
        <button on.click={playback.watch(1, :truth)}>"Watch the replay"</button>
        <button class="primary" on.click={on.move_on()}>"Try another square"</button>
      </footer>
    } else {
      <h2 id="web-title">"Your food web"</h2>
      <p class="rule">
        "Visitors come from left to right. Each takes its number of scraps from every pile that it likes, unless it's scared off."
      </p>
      <Board/>
      <Progress/>
      <footer>
        <button
          disabled={not @is_ready}
          on.click={playback.watch(game.current.nights.size, :sketch)}
        >
          "Act it out"
        </button>
        <button class="primary" disabled={not @is_ready} on.click={ask_to_present()}>
          "Present my web"
        </button>
      </footer>
      <LinkChart/>
      <HintBox is_ready={@is_ready}/>
    }
  </section>
}

view Progress() {
  <dl class="progress">
    <div>
      <dt>"Webs that are still possible"</dt>
      <dd class.success={game.fitting_webs == 1}>{game.fitting_webs.with_commas()}</dd>
    </div>
    if not game.entries.is_empty() {
      <div>
        <dt>"Cages that yours fits"</dt>
        <dd class.success={@fitting == game.entries.size}>"{@fitting} of {game.entries.size}"</dd>
      </div>
    }
  </dl>
}
