// The sheet of paper that has the player's web on it.
import ./board { Board }

pub view WebPanel() {
  <section class="sheet web-panel light" aria-labelledby="web-title">
    <h2 id="web-title">"Your food web"</h2>
    <Board/>
  </section>
}
