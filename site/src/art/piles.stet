import ../layout { Point, scrap_home }
import ../rules/cast { Food }
import ./scraps { Scrap }

// A pile on its plate. The scraps that have gone leave a faint outline.
pub view Pile(food: Food, size: Int, gone: Int = 0) {
  for scrap in 0..size {
    home = scrap_home(food, size, scrap)
    if scrap < gone {
      <Trace at={home}/>
    } else {
      <g class="scrap" data-food={food.name} transform="translate({home.x} {home.y})">
        <Scrap food={food}/>
      </g>
    }
  }
}

pub view Trace(at: Point) {
  <circle
    class="trace"
    cx={at.x}
    cy={at.y}
    r="6"
    fill="none"
    stroke="#fff6"
    stroke-dasharray="2 2.7"
  />
}
