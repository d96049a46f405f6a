// What's kept in the browser between visits. Each puzzle's entries go by its place's key.
import json { Json }
import storage
import ../rules/door { Door }
import ../rules/night { Night }

// `workshop` is the code of the lobby that the player has designed, if any.
data Saved {
  doors: Map<Text, List<Door>> = Map(),
  solved: List<Text> = [],
  workshop: Text = "",
  is_forecast_on: Bool = true,
}

Saved is Json

// How many times another tab has saved something.
pub var outside_changes = 0

live store =
  storage.slot("revolving-door-hotel", Saved {}, on.outside_change: @outside_changes += 1)

pub fn doors_at(key: Str) -> List<Door> { @store.value.doors.get(key) else [] }
pub fn is_solved(key: Str) -> Bool { @store.value.solved.has(key) }
pub fn workshop_code() -> Text { @store.value.workshop }
pub live is_forecast_on = @store.value.is_forecast_on

pub fn switch_forecast(is_on: Bool) { @store.change(it => it.is_forecast_on = is_on) }

pub fn keep_doors(key: Str, doors: List<Door>) { @store.change(it => it.doors[key] = doors) }

// The doors are saved with the lobby, since they may not fit any other.
pub fn keep_workshop(key: Str, code: Text, doors: List<Door>) {
  @store.change(it => {
    it.workshop = code
    it.doors[key] = doors
  })
}

// This is the only way to mark a place solved, so no caller can do that without a win.
pub fn mark_if_won(key: Str, night: Night) {
  if not night.is_won() { return }
  @store.change(it => {
    if not it.solved.has(key) { it.solved.push(key) }
  })
}
