// A cage at dawn, with its leftovers counted.
import ../art/cage_frame { CageFrame }
import ../art/piles { Pile }
import ../art/scraps { Morsel }
import ../rules/cast { Food }
import ../rules/notebook { Entry }
import ./guest_list { GuestList }

pub view CageCount(entry: Entry) {
  <CageFrame cage={entry.cage} letter={entry.spot.letter} label="Cage {entry.spot.letter} at dawn">
    for food in Food.all {
      <Pile food={food} size={entry.cage.pile(food)} gone={entry.gone(food)}/>
    }
  </CageFrame>
  <div class="cage-card light">
    <GuestList cage={entry.cage}/>
    <ul class="counts">
      for food in Food.all {
        <li>
          <Morsel food={food}/>
          <span class="sr-only">"{food.label}: "</span>
          <b>"{entry.left(food)}"</b>
          <small>" left of {entry.cage.pile(food)}"</small>
        </li>
      }
    </ul>
  </div>
}
