// The button that sets suggested cages, with its price and its answer.
//
// It's below the night's button, so that a double press on "Set up night…" can't land on it.
import icons { Icon }
import ../game
import ../help
import ../rules/study { Night }
import ../saving
import ../words

type Answer = unasked | suggested(Night) | one_web_left

pub view SuggestionBar() {
  var answer = Answer.unasked

  task forget_old_study {
    restart on saving.replacements

    @answer = :unasked
  }

  fn ask() {
    @answer = help.suggest_cages().map(night => Answer.suggested(night)) else :one_web_left
  }

  <div class="suggestion">
    <button disabled={game.is_dark} aria-describedby="suggestion-price" on.click={ask()}>
      <Icon name={icons.lightbulb}/>"Suggest cages"
    </button>
    <div>
      <p role="status">
        if @answer == :one_web_left {
          "Only one web is left, so there's nothing to suggest. The cages are as you left them."
        } else if @answer == :suggested(game.current.plan) {
          "Whatever these cages show, fewer webs will be possible. You may still change them."
        }
      </p>
      <small id="suggestion-price">
        if game.current.is_helped {
          {words.help_was_used}
        } else {
          "If a suggestion sets the cages, this study earns two stars at most."
        }
      </small>
    </div>
  </div>
}
