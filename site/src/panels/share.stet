// Offers the workshop's lobby as a puzzle, once its designer has shown that it can be solved.
import browser
import icons { Icon }
import widgets/toasts
import ../rules/puzzle_link
import ../state/game

pub view Share() {
  live code = puzzle_link.code_for(game.plan)

  if game.plan.doors.is_empty() {
    <p>"It needs a door or two before it's a puzzle."</p>
  } else {
    <div class="row share">
      <button class="primary" on.click={copy_link(@code)}>
        <Icon name={icons.link}/>"Copy it as a puzzle"
      </button>
      <a href="?puzzle={@code}">"Try it"</a>
    </div>
  }
}

action copy_link(code: Text) {
  skip if running

  if await Clipboard.write("{window.location.origin}{window.location.pathname}?puzzle={code}") {
    toasts.show(
      "Copied. Whoever opens the link gets your lobby and your doors, but not your answer.",
      kind: :success,
    )
  } else {
    toasts.show(
      "This browser wouldn't copy it. Press “Try it”, and copy that page's address.",
      kind: :error,
    )
  }
}
