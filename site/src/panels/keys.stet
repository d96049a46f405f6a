// What each key does: the page's shortcuts, and then the keys that work in the lobby.
import widgets/shortcuts { Command }
import ../rules/door { Post }
import ../rules/grid { Heading }
import ../rules/names
import ../state/dragging
import ../state/game
import ../state/replay
import ../state/saved
import ../state/trying
import ./handbook

pub type Action =
  | choose(Size)
  | start
  | undo
  | redo
  | hint
  | play_or_pause
  | back
  | forward
  | leave
  | help

const while_installing: List<Command<Action>> = [
  Command { id: :start, label: "Let them in", keys: "p" },
  Command { id: :hint, label: "Hint", keys: "h" },
  Command { id: :undo, label: "Undo", keys: "mod+z" },
  Command { id: :redo, label: "Redo", keys: "mod+shift+z" },
  Command { id: :help, label: "Open the handbook", keys: "?" },
]

const while_watching: List<Command<Action>> = [
  Command { id: :play_or_pause, label: "Play or pause", keys: "p" },
  Command { id: :back, label: "Back a beat", keys: "," },
  Command { id: :forward, label: "Forward a beat", keys: "." },
  Command { id: :leave, label: "Back to the doors", keys: "escape" },
  Command { id: :help, label: "Open the handbook", keys: "?" },
]

live choices = List.filled_by(
  if saved.is_forecast_on { game.plan.lobby.rooms.size } else { 0 },
  who => {
    Command {
      id: Action.choose(who),
      label: "Forecast {names.guest(who)}'s night",
      keys: "{who + 1}",
    }
  },
)

pub live commands = if replay.film is none { while_installing + @choices } else { while_watching }

var listener = shortcuts.Listener()

pub fn press(event: KeyEvent) {
  if lobby_key(event) is some(key) and says_which_post_is_tried(key) { trying.notice_keyboard() }
  chosen = @listener.press(event, @commands) else return
  match chosen {
    :choose(who) => game.choose_guest(who)
    :start => replay.start()
    :hint => game.ask_for_hint()
    :undo => game.undo_change()
    :redo => game.redo_change()
    :play_or_pause => replay.play_or_pause()
    :back => replay.step_back()
    :forward => replay.step_forward()
    // An Escape that's still held down from closing the handbook leaves the replay alone.
    :leave => if not event.repeat { replay.close() }
    :help => handbook.open()
  }
}

// The browser itself acts on `:tab` and `:click`, as it does for any button.
type LobbyKey = arrow(Heading) | tab | click | remove_door | give_up_drag

table lobby_key_named(name: Str) -> LobbyKey? {
  "ArrowUp"               => :arrow(:north)
  "ArrowRight"            => :arrow(:east)
  "ArrowDown"             => :arrow(:south)
  "ArrowLeft"             => :arrow(:west)
  "Tab"                   => :tab
  "Enter" or " "          => :click
  "Delete" or "Backspace" => :remove_door
  "Escape"                => :give_up_drag
  else                    => none
}

// An arrow that's pressed with Alt, Ctrl or Cmd is the browser's, as Alt+Left is for Back.
fn lobby_key(event: KeyEvent) -> LobbyKey? {
  key = try lobby_key_named(event.key)
  if key is :arrow(_) and (event.alt or event.ctrl or event.meta) { none } else { key }
}

// Only the keys that move the focus or work a post take over from the pointer. So the player can
// choose another guest while still pointing at a post.
table says_which_post_is_tried(key: LobbyKey) -> Bool {
  :arrow(_) or :tab or :click or :remove_door => true
  :give_up_drag                               => false
}

pub fn arrow(event: KeyEvent) -> Heading? {
  if lobby_key(event) is some(:arrow(heading)) { heading } else { none }
}

pub fn press_on_post(event: KeyEvent, post: Post) {
  match lobby_key(event) {
    some(:remove_door) => game.remove_door(post)
    some(:give_up_drag) => dragging.cancel()
    else => {}
  }
}
