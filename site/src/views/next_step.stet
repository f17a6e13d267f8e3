// The strip under the cages, which says what to do and has the button that moves the study on.
import icons { Icon }
import ../game
import ../rules/study { Study }
import ../words

const quick_press_ms = 500.0

fn advice(current: Study, is_one_web_left: Bool) -> Str {
  match current.phase {
    :dusk if current.nights.is_empty() => "The market has closed. Who comes for the scraps? Choose who may enter each cage, or try these three as they stand."
    _ if not current.has_nights_left() =>
      "That was the last night. Finish your web, and present it."
    _ if is_one_web_left =>
      "Your notebook now allows only one web. Can you draw it without another night?"
    :dusk => "Change the doors and the piles. A visitor alone shows what it takes, and company shows who scares it."
    _ => "Count the leftovers, and draw what they tell you in your web."
  }
}

pub view NextStep() {
  var last_press: F64? = none
  live is_dusk = game.current.phase == :dusk
  live news = game.surprises.first_where(it => it.night() == game.current.nights.size)

  // One button does both jobs, so it keeps the focus. Only the first of a run of quick presses
  // counts, or the second would spend a night on cages that haven't been set.
  fn press(event: PointerEvent) {
    is_quick = @last_press is some(last) and event.time_stamp - last < quick_press_ms
    @last_press = event.time_stamp
    if is_quick or event.click_count > 1 { return }
    if @is_dusk { game.pass_night() } else { game.begin_evening() }
  }

  <footer class="strip">
    <p role="status">
      if game.is_dark {
        "Something is rustling out there…"
      } else if not @is_dusk and @news is some(surprise) {
        <b>"Backward! "</b>
        "{words.backward(surprise)} Who was freed to feast?"
      } else {
        {advice(game.current, game.fitting_webs == 1)}
      }
    </p>
    if game.current.has_nights_left() {
      <button class="lamp" aria-disabled={game.is_dark} on.click={press(event)}>
        if @is_dusk {
          <Icon name={icons.moon}/>
          "Let night fall"
        } else {
          <Icon name={icons.sunset}/>
          "Set up night {game.current.nights.size + 1}"
        }
      </button>
    }
  </footer>
}
