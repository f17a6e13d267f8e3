// The parts of a web's drawing that look the same while it's drawn and after it's marked.
import ../art/figures { Portrait }
import ../art/scraps { Morsel }
import ../web_layout { Node }

// `children` are the arrows.
pub view Links(children: view()) {
  <svg
    class="links"
    viewBox="0 0 {web_layout.width} {web_layout.height}"
    role="group"
    aria-label="Links"
  >
    <text x="0" y="14">"scares"</text>
    <text x="0" y="254">"takes"</text>
    children()
  </svg>
}

pub view Card(node: Node, ...button) {
  <button
    class="plain node"
    style.left="{100.0 * node.center().x / web_layout.width}%"
    style.top="{100.0 * node.center().y / web_layout.height}%"
    style.width="{100.0 * web_layout.card_width / web_layout.width}%"
    style.height="{100.0 * web_layout.card_height / web_layout.height}%"
    data-node={match node {
      :visitor(visitor) => visitor.name
      :food(food) => food.name
    }}
    ...
  >
    match node {
      :visitor(visitor) => {
        <span class="face from-{visitor.name}">
          <Portrait visitor={visitor}/>
          <b>{visitor.label}</b>
          <small>"takes {visitor.helping}"</small>
        </span>
      }
      :food(food) => <span class="face dish"><Morsel food={food}/><b>{food.label}</b></span>
    }
  </button>
}
