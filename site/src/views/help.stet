// The rules, as the player is told them.
import widgets/dialog
import ../art/figures { Portrait }
import ../rules/cast { Visitor }

pub view Help(on.close) {
  <dialog.Dialog aria-labelledby="help-title" on.close={on.close()}>
    <h2 id="help-title" tabindex="-1" autofocus>"How to play"</h2>
    <p>
      "Every square hides a web of who takes which scraps, and who scares whom. You have three cages a night, for up to five nights, to find it. Tastes differ from square to square, so trust your counts."
    </p>
    <ol class="timetable">
      for visitor in Visitor.all {
        <li>
          <small>{visitor.hour}</small>
          <Portrait visitor={visitor}/>
          <b>{visitor.label}</b>
          "takes {visitor.helping}"
        </li>
      }
    </ol>
    <ul>
      <li>
        <b>"Visitors come in this order. "</b>
        "Each takes its number of scraps from every pile that it likes, or as many as remain. So an empty plate may hide a latecomer."
      </li>
      <li>
        <b>"Whoever gets in stays until dawn, "</b>
        "and may scare off those who come later. A visitor who's shut out or scared off does nothing in that cage, and scares nobody there."
      </li>
      <li>
        <b>"The web is fair. "</b>
        "Every link in it changes the count in some cage that you could set, and at most one visitor takes nothing."
      </li>
    </ul>
    <p>
      "Draw your web as you go, and present it when you're sure. The exact web earns three stars within three nights, two in four, and one in five."
    </p>
    <footer><button class="primary" on.click={on.close()}>"Got it"</button></footer>
  </dialog.Dialog>
}
