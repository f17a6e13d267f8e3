// Follows a finger or a mouse that presses a card on the board, and tells a drag from a click.
import ../layout { Point }
import ../rules/cast { Visitor }
import ../web_layout { Node, node_at }

// `pointer` is the id of the finger or mouse that began it. `tip` is none until that has left the
// card, since until then the press may be a click.
pub data Drag { pointer: Int, from: Visitor, tip: Point? = none }

// A press is spent once its drag has been dropped or called off, and stays so until the next press.
type Press = idle | holding(Drag) | spent

pub helper card_drag(on.drop: (Visitor, Node), on.give_up) {
  var latest = Press.idle

  pub live held: Drag? = if @latest is :holding(drag) { drag } else { none }

  pub fn press(node: Node, event: PointerEvent) {
    if @held is some(drag) and drag.pointer != event.id {
      // A second finger means a pinch or a slip, and neither should draw.
      @latest = :spent
      on.give_up()
    } else if node is :visitor(from) and event.button == 0 {
      @latest = :holding(Drag { pointer: event.id, from })
    } else if @latest == :spent {
      @latest = :idle
    }
  }

  // The event has to be the board's, since its position is measured from the handler's element.
  pub fn follow(event: PointerEvent) {
    drag = @held else return
    if drag.pointer != event.id { return }
    tip = Point {
      x: event.x * web_layout.width / event.width,
      y: event.y * web_layout.height / event.height,
    }

    if drag.tip is not none or node_at(tip) != some(:visitor(drag.from)) {
      @latest = :holding(Drag { ..drag, tip })
    }
  }

  pub fn release(event: PointerEvent) {
    drag = @held else return
    if drag.pointer != event.id { return }
    if drag.tip is some(tip) {
      @latest = :spent
      if node_at(tip) is some(target) { on.drop((drag.from, target)) } else { on.give_up() }
    } else {
      @latest = :idle
    }
  }

  pub fn call_off() {
    if @held is not none { @latest = :spent }
  }

  // A mouse's drag ends in a click on the card where it began, even if it was called off. A click
  // whose count is 0 came from a key or a screen reader, with no press, and so is never that one.
  pub fn is_leftover_click(event: PointerEvent) -> Bool {
    @latest == :spent and event.click_count != 0
  }
}
