// The board on which the player draws a web, by dragging from a visitor or by two clicks.
import ../art/arrow { Arrow }
import ../game
import ../layout { Point }
import ../rules/cast { Visitor }
import ../saving
import ../web_layout { Node, link_to, node_at }
import ../words
import ./diagram { Card, Links }
import ./room { Room }

// `pointer` is the id of the finger or mouse that began it. `tip` is none until that has left the
// card, since until then the press may be a click.
data Drag { pointer: Int, from: Visitor, tip: Point? = none }

const instructions = "Drag from a visitor to a food that it takes, or to a visitor that it scares. Or click one and then the other."

pub view Board() {
  var chosen: Visitor? = none
  var drag: Drag? = none
  var is_press_spent = false
  var caption: Text = instructions

  // The chart as the board last left it or found it, which tells its own changes from the rest.
  var known_chart = game.chart

  fn let_go() {
    if @drag is not none { @is_press_spent = true }
    (@chosen, @drag, @caption) = (none, none, instructions)
  }

  task forget_old_study {
    restart on saving.replacements

    let_go()
  }

  task follow_chart {
    restart on game.chart

    if game.chart != @known_chart { let_go() }
    @known_chart = game.chart
  }

  fn connect(from: Visitor, target: Node) {
    let_go()
    link = link_to(from, target)
    if target == :visitor(from) { return }
    if not link.is_possible() {
      @caption = "A visitor can only scare those who come after it, to its right."
      return
    }

    verb = if game.current.sketch.has(link) { "Rubbed out" } else { "Drawn" }
    game.toggle_link(link)
    @known_chart = game.chart
    @caption = "{verb}: {words.link_on_web(link)}. Do the same again to undo that."
  }

  fn click(node: Node) {
    if @chosen is some(from) {
      connect(from, node)
    } else if node is :visitor(visitor) {
      @chosen = visitor
      @caption = "Now choose what the {visitor.name} might take, or scare."
    } else {
      @caption = "Start from a visitor, and then choose the food."
    }
  }

  fn press(node: Node, event: PointerEvent) {
    // A second finger means a pinch or a slip, and neither should draw.
    if @drag is some(held) and held.pointer != event.id { return let_go() }
    @is_press_spent = false
    if node is :visitor(from) and event.button == 0 { @drag = Drag { pointer: event.id, from } }
  }

  fn follow(event: PointerEvent) {
    held = @drag else return
    if held.pointer != event.id { return }
    tip = Point {
      x: event.x * web_layout.width / event.width,
      y: event.y * web_layout.height / event.height,
    }

    if held.tip is not none or node_at(tip) != some(:visitor(held.from)) {
      @drag = Drag { ..held, tip }
    }
  }

  fn drop(event: PointerEvent) {
    held = @drag else return
    if held.pointer != event.id { return }
    match held.tip {
      none => @drag = none
      some(tip) => if node_at(tip) is some(target) { connect(held.from, target) } else { let_go() }
    }
  }

  <div
    class="board"
    on.pointermove={follow(event)}
    on.pointerup={drop(event)}
    on.pointercancel={let_go()}
    on.keydown.escape={let_go()}
  >
    <Links>
      for link in game.current.sketch.links key link { <Arrow link={link}/> }
      if @drag is some(held) and held.tip is some(tip) { <Thread from={held.from} tip={tip}/> }
    </Links>
    for i, node in web_layout.nodes key i {
      <Card
        node={node}
        aria-pressed={node is :visitor(visitor) and @chosen == visitor}
        class.target={
          (@drag?.from else @chosen) is some(from) and link_to(from, node).is_possible()
        }
        on.pointerdown={press(node, event)}
        on.pointermove={}
        // A drag with a mouse ends in a click on the card where it began, even if it was called
        // off.
        on.click={if not @is_press_spent or event.click_count == 0 { click(node) }}
      />
    }
  </div>
  <p class="caption" role="status"><Room longest={instructions}>{@caption}</Room></p>
}

view Thread(from: Visitor, tip: Point) {
  start = Node.visitor(from).center()

  <line class="thread from-{from.name}" x1={start.x} y1={start.y} x2={tip.x} y2={tip.y}/>
}
