// The keyboard's shortcuts. Those for the posts are in posts.stet.
import widgets/shortcuts { Command }
import ../rules/grid { Heading }
import ../rules/names
import ../state/game
import ../state/replay
import ../state/saved
import ./handbook
import ./trying

pub type Action =
  | choose(Size)
  | start
  | undo
  | redo
  | hint
  | play_or_pause
  | back
  | forward
  | leave
  | help

const while_installing: List<Command<Action>> = [
  Command { id: :start, label: "Let them in", keys: "p" },
  Command { id: :hint, label: "Hint", keys: "h" },
  Command { id: :undo, label: "Undo", keys: "mod+z" },
  Command { id: :redo, label: "Redo", keys: "mod+shift+z" },
  Command { id: :help, label: "Open the handbook", keys: "?" },
]

const while_watching: List<Command<Action>> = [
  Command { id: :play_or_pause, label: "Play or pause", keys: "p" },
  Command { id: :back, label: "Back a beat", keys: "," },
  Command { id: :forward, label: "Forward a beat", keys: "." },
  Command { id: :leave, label: "Back to the doors", keys: "escape" },
  Command { id: :help, label: "Open the handbook", keys: "?" },
]

live choices = List.filled_by(
  if saved.is_forecast_on { game.plan.lobby.rooms.size } else { 0 },
  who => {
    Command {
      id: Action.choose(who),
      label: "Forecast {names.guest(who)}'s night",
      keys: "{who + 1}",
    }
  },
)

pub live commands = if replay.film is none { while_installing + @choices } else { while_watching }

var listener = shortcuts.Listener()

pub fn press(event: KeyEvent) {
  trying.notice_key(event)
  chosen = @listener.press(event, @commands) else return
  match chosen {
    :choose(who) => game.choose_guest(who)
    :start => replay.start()
    :hint => game.ask_for_hint()
    :undo => game.undo_change()
    :redo => game.redo_change()
    :play_or_pause => replay.play_or_pause()
    :back => replay.step_back()
    :forward => replay.step_forward()
    // An Escape that's still held down from closing the handbook leaves the replay alone.
    :leave => if not event.repeat { replay.close() }
    :help => handbook.open()
  }
}

// An arrow that's pressed with Alt, Ctrl or Cmd is the browser's, as Alt+Left is for Back.
pub fn arrow(event: KeyEvent) -> Heading? {
  if event.alt or event.ctrl or event.meta { none } else { heading_of(event.key) }
}

table heading_of(key: Str) -> Heading? {
  "ArrowUp"    => :north
  "ArrowRight" => :east
  "ArrowDown"  => :south
  "ArrowLeft"  => :west
  else         => none
}
