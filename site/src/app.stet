import ./game
import ./views/scene { Scene }

view Page() {
  <div class="page dark">
    <header>
      <hgroup>
        <h1>"Who Eats the Leftovers"</h1>
        <p>{game.current.square.title()}</p>
      </hgroup>
    </header>
    <main>
      <Scene/>
    </main>
  </div>
}
