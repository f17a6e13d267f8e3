import widgets/dialog
import ./game
import ./views/field_notes { FieldNotes }
import ./views/scene { Scene }
import ./views/web_panel { WebPanel }

view Page() {
  <div class="page dark">
    <header>
      <hgroup>
        <h1>"Who Eats the Leftovers"</h1>
        <p>{game.current.square.title()}</p>
      </hgroup>
    </header>
    <main>
      <Scene/>
      <WebPanel/>
      <FieldNotes/>
    </main>
    <dialog.ConfirmDialog/>
  </div>
}
