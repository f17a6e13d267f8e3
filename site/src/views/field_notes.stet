// The notebook: every cage so far, and how well the player's web explains it.
import fields
import icons { Icon }
import extra/data_table
import ../art/scraps { Morsel }
import ../game
import ../rules/cast { Food }
import ../rules/night { left_over }
import ../rules/notebook { Entry }
import ../words
import ./guest_list { GuestList }
import ./room { Room }

// What the table can be sorted by. `at` is the row's place among the entries.
data Line {
  at: Int,
  tag: Text,
  doors: Int,
  bread: Int,
  cheese: Int,
  fish: Int,
  apple: Int,
  fits: Bool,
}

Line is fields.Fields

live lines = List.filled_by(game.entries.size, at => line_for(at, game.entries[at]))

fn line_for(at: Int, entry: Entry) -> Line {
  Line {
    at,
    tag: entry.tag(),
    doors: entry.cage.open_to.size,
    bread: entry.left(:bread),
    cheese: entry.left(:cheese),
    fish: entry.left(:fish),
    apple: entry.left(:apple),
    fits: entry.fits(game.current.sketch),
  }
}

pub view FieldNotes() {
  live columns = [
    data_table.column("tag", "Cage"),
    data_table.column("doors", "Open to"),
  ]
    + Food.all.map(food => data_table.column(food.name, food.label))
    + [data_table.column("fits", "Yours", numeric: true)]
  live table = data_table.table(@lines, line => line.tag, @columns)

  <section class="sheet notes light" aria-labelledby="notes-title">
    <h2 id="notes-title">"Field notebook " <small>"scraps left at dawn"</small></h2>
    if game.entries.is_empty() {
      <p class="muted">
        "Nothing yet. Each dawn's counts will be written here, and checked against your web as you draw it."
      </p>
    } else {
      <data_table.Table table={@table} label="Scraps left at dawn" cards={false}>
        view cell(line, field) {
          entry = game.entries.get(line.at) else return
          if Food.from_name(field) is some(food) {
            <Count entry={entry} food={food}/>
          } else if field == "tag" {
            <b class="tag">{line.tag}</b>
          } else if field == "doors" {
            <GuestList cage={entry.cage}/>
          } else if line.fits {
            <span class="fit success"><Icon name={icons.check}/><span>"Fits"</span></span>
          } else {
            <span class="fit muted"><Icon name={icons.x}/><span>"Doesn't fit"</span></span>
          }
        }
      </data_table.Table>
    }
    for i, surprise in game.surprises key i {
      <p class="surprise"><b>"Backward! "</b>{words.backward(surprise)}</p>
    }
  </section>
}

view Count(entry: Entry, food: Food) {
  predicted = left_over(game.current.sketch, entry.cage, food)

  <div class="count" data-food={food.name}>
    <span>
      <Morsel food={food}/>
      <b>"{entry.left(food)}"</b>
      <span>" of {entry.cage.pile(food)}"</span>
    </span>
    <div class="note">
      <Room longest="yours: {entry.cage.pile(food)}">
        // Before anything is drawn, nearly every count would have this note.
        if predicted != entry.left(food) and not game.current.sketch.links.is_empty() {
          <small>"yours: {predicted}"</small>
        }
      </Room>
    </div>
  </div>
}
