// The board on which the player draws a web, by dragging from a visitor or by two clicks.
import ../art/arrow { Arrow }
import ../game
import ../layout { Point }
import ../rules/cast { Visitor }
import ../rules/chart { Chart }
import ../rules/web { Link }
import ../saving
import ../web_layout { Node, link_to }
import ../words
import ./card_drag { card_drag }
import ./diagram { Card, Links }
import ./room { Room }

// What the player last did on the board. `chart` is as her link left it.
type Step =
  | nothing
  | chose(Visitor)
  | chose_food_first
  | tried_impossible_link
  | toggled(link: Link, chart: Chart)

fn caption(step: Step) -> Text {
  match step {
    :nothing => "Drag from a visitor to a food that it takes, or to a visitor that it scares. Or click one and then the other."
    :chose(visitor) => "Now choose what the {visitor.name} might take, or scare."
    :chose_food_first => "Start from a visitor, and then choose the food."
    :tried_impossible_link => "A visitor can only scare those who come after it, to its right."
    :toggled(link, chart) => {
      verb = if chart.sketch.has(link) { "Drawn" } else { "Rubbed out" }
      "{verb}: {words.link_on_web(link)}. Do the same again to undo that."
    }
  }
}

pub view Board() {
  var step = Step.nothing
  live drag = card_drag(on.drop: connect(value.0, value.1), on.give_up: let_go())
  live chosen: Visitor? = if @step is :chose(visitor) { visitor } else { none }

  task forget_old_study {
    restart on saving.replacements

    let_go()
  }

  // The board lets go at any change to the chart but its own.
  task follow_chart {
    restart on game.chart

    is_own = @step is :toggled(_, chart) and chart == game.chart
    if not is_own { let_go() }
  }

  fn let_go() {
    @drag.call_off()
    @step = :nothing
  }

  fn connect(from: Visitor, target: Node) {
    let_go()
    link = link_to(from, target)
    if link.is_possible() {
      game.toggle_link(link)
      @step = :toggled(link, game.chart)
    } else if target != :visitor(from) {
      @step = :tried_impossible_link
    }
  }

  fn click(node: Node) {
    if @chosen is some(from) {
      connect(from, node)
    } else {
      @step = if node is :visitor(visitor) { :chose(visitor) } else { :chose_food_first }
    }
  }

  <div
    class="board"
    on.pointermove={@drag.follow(event)}
    on.pointerup={@drag.release(event)}
    on.pointercancel={let_go()}
    on.keydown.escape={let_go()}
  >
    <Links>
      for link in game.current.sketch.links key link { <Arrow link={link}/> }
      if @drag.held is some(held) and held.tip is some(tip) { <Thread from={held.from} tip={tip}/> }
    </Links>
    for i, node in web_layout.nodes key i {
      <Card
        node={node}
        aria-pressed={node is :visitor(visitor) and @chosen == visitor}
        class.target={
          (@drag.held?.from else @chosen) is some(from) and link_to(from, node).is_possible()
        }
        on.pointerdown={@drag.press(node, event)}
        // Stet has an element with both of these handlers hold on to the pointer. So the drag's
        // events still come up to the board, even once it has left the board's edges.
        on.pointermove={}
        on.click={if not @drag.is_leftover_click(event) { click(node) }}
      />
    }
  </div>
  <p class="caption" role="status"><Room longest={caption(:nothing)}>{caption(@step)}</Room></p>
}

view Thread(from: Visitor, tip: Point) {
  start = Node.visitor(from).center()

  <line class="thread from-{from.name}" x1={start.x} y1={start.y} x2={tip.x} y2={tip.y}/>
}
