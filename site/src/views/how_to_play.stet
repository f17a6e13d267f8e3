// The rules, as the player is told them.
import widgets/dialog
import ../art/figures { Portrait }
import ../rules/cast { Visitor }

pub view HowToPlay(on.close) {
  <dialog.Dialog aria-labelledby="how-to-play-title" on.close={on.close()}>
    <h2 id="how-to-play-title" tabindex="-1" autofocus>"How to play"</h2>
    <p>
      "Every square hides a web of who takes which scraps, and who scares whom. You have three cages a night, for up to five nights, to find it. Tastes differ from square to square, so trust your counts."
    </p>
    <ol class="timetable">
      for visitor in Visitor.all {
        <li>
          <small>{visitor.hour}</small>
          <Portrait visitor={visitor}/>
          <b>{visitor.label}</b>
          "takes {visitor.helping}"
        </li>
      }
    </ol>
    <ul>
      <li>
        <b>"Visitors come in this order. "</b>
        "Each takes its number of scraps from every pile that it likes, or as many as remain. So an empty plate may hide a latecomer."
      </li>
      <li>
        <b>"Whoever gets in stays until dawn, "</b>
        "and may scare off those who come later. A visitor who's shut out or scared off does nothing in that cage, and scares nobody there."
      </li>
      <li>
        <b>"The web is fair. "</b>
        "Every link in it changes the count in some cage that you could set, and at most one visitor takes nothing."
      </li>
    </ul>
    <p>
      "Draw your web as you go, and present it when you're sure. The exact web earns three stars within three nights, two in four, and one in five."
    </p>
    <p>
      <b>"Undo, "</b>
      "or Ctrl+Z or Cmd+Z, takes back your latest change to the cages or the chart. Each press goes back one more, as far as the latest dawn. There's no redo, and it doesn't give back a star that help has cost."
    </p>
    <h3>"If you're stuck"</h3>
    <ul class="stuck">
      <li>
        <b>"The chart "</b>
        "under your web has every link. Each press on a box draws its link, crosses it out or clears it. A cross is only a note of what you've ruled out, and counts as a blank."
      </li>
      <li>
        <b>"Hint "</b>
        "names a link that's settled, which means that it's in every web that's still possible, or in none. It shows the cages that prove this by the rules above, and you mark the chart. Wrong marks come first. You can ask from the first dawn on."
      </li>
      <li>
        <b>"Suggest cages "</b>
        "sets all three at dusk so that, whatever they show, fewer webs will be possible. You may still change them."
      </li>
      <li>
        <b>"Help has a price. "</b>
        "It knows only what your notebook does. But once a hint has named a link, or a suggestion has set the cages, the study earns two stars at most. The chart is free, and so is an answer with nothing to offer."
      </li>
    </ul>
    <footer><button class="primary" on.click={on.close()}>"Got it"</button></footer>
  </dialog.Dialog>
}
