// What's kept in the browser between visits. Each puzzle's entries go by its place's key.
import json { Json }
import storage
import ../rules/door { Door }

data Saved { doors: Map<Text, List<Door>> = Map(), solved: List<Text> = [] }
Saved is Json

live store = storage.slot("revolving-door-hotel", Saved {})

pub fn doors_at(key: Str) -> List<Door> { @store.value.doors.get(key) else [] }
pub fn is_solved(key: Str) -> Bool { @store.value.solved.has(key) }

pub fn keep_doors(key: Str, doors: List<Door>) { @store.change(it => it.doors[key] = doors) }

pub fn mark_solved(key: Str) {
  @store.change(it => {
    if not it.solved.has(key) { it.solved.push(key) }
  })
}
