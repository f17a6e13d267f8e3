// A cage at dusk, with the controls for its doors and its piles.
import ../art/cage_frame { CageFrame }
import ../art/figures { Portrait }
import ../art/piles { Pile }
import ../art/scraps { Morsel }
import ../rules/cage { Cage, max_scraps }
import ../rules/cast { Food, Visitor }
import ../rules/notebook { Entry }

pub view CageSetup(letter: Str, planned: Cage, repeat: Entry?, on.change: Cage) {
  fn change(step: fn(edit Cage)) {
    var changed = planned
    step(edit changed)
    on.change(changed)
  }

  <CageFrame cage={planned} letter={letter} label="Cage {letter}, with {planned.scraps()} scraps">
    for food in Food.all { <Pile food={food} size={planned.pile(food)}/> }
  </CageFrame>
  <div class="cage-card light">
    <div class="doors" role="group" aria-label="Doors of cage {letter}">
      for visitor in Visitor.all {
        <button
          class="plain"
          aria-label="Let {visitor.name} into cage {letter}"
          aria-pressed={planned.admits(visitor)}
          on.click={change(it => it.toggle_door(visitor))}
        >
          <Portrait visitor={visitor}/>
          {visitor.label}
        </button>
      }
    </div>
    <div class="piles">
      for food in Food.all {
        <div class="pile">
          <Morsel food={food}/>
          <button
            class="plain"
            aria-label="Less {food.name} in cage {letter}"
            disabled={planned.pile(food) == 0}
            on.click={change(it => it.remove_scrap(food))}
          >
            "−"
          </button>
          <b>"{planned.pile(food)}"</b>
          <button
            class="plain"
            aria-label="More {food.name} in cage {letter}"
            disabled={not planned.has_room_for(food)}
            on.click={change(it => it.add_scrap(food))}
          >
            "+"
          </button>
        </div>
      }
    </div>
    if repeat is some(entry) {
      <small class="warning">"Same as cage {entry.tag()}, so nothing new"</small>
    } else {
      <small class="muted">"{planned.scraps()} of {max_scraps} scraps set out"</small>
    }
  </div>
}
