// Offers the workshop's lobby as a puzzle, once its designer has shown that it can be solved.
import browser
import icons { Icon }
import widgets/toasts
import ../rules/puzzle_link
import ../state/game
import ../state/place

pub view Share() {
  live address = place.puzzle_address(puzzle_link.code_for(game.plan))

  if game.plan.doors.is_empty() {
    <p>"It needs a door or two before it's a puzzle."</p>
  } else {
    <div class="row share">
      <button class="primary" on.click={copy_link(@address)}>
        <Icon name={icons.link}/>"Copy it as a puzzle"
      </button>
      <a href={@address}>"Try it"</a>
    </div>
  }
}

action copy_link(address: Href) {
  skip if running

  if await Clipboard.write("{window.location.origin}{window.location.pathname}{address}") {
    toasts.show(
      "Copied. Whoever opens the link gets your lobby and your doors, but not your answer.",
      kind: :success,
    )
  } else {
    toasts.show(
      "This browser wouldn't copy it. Press “Try it”, and copy that page's address.",
      kind: :error,
    )
  }
}
