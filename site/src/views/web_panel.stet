// The sheet of paper that has the player's web on it.
import ../game
import ./board { Board }

pub view WebPanel() {
  <section class="sheet web-panel light" aria-labelledby="web-title">
    <h2 id="web-title">"Your food web"</h2>
    <Board/>
    <Progress/>
  </section>
}

view Progress() {
  live fitting = game.entries.count(entry => entry.fits(game.current.sketch))

  <dl class="progress">
    <div>
      <dt>"Webs that are still possible"</dt>
      <dd class.success={game.fitting_webs == 1}>{game.fitting_webs.with_commas()}</dd>
    </div>
    if not game.entries.is_empty() {
      <div>
        <dt>"Cages that yours fits"</dt>
        <dd class.success={@fitting == game.entries.size}>"{@fitting} of {game.entries.size}"</dd>
      </div>
    }
  </dl>
}
