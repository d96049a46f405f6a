import ./door { Door }
import ./lobby

const guests: List<Text> = ["Ada", "Ben", "Cleo", "Dev", "Eva", "Finn"]

pub fn guest(who: Size) -> Text { guests[who] }
pub fn initial(who: Size) -> Text { guests[who].first_bytes(1) }

// A door goes by its shape, and by a number too if there's another like it.
pub fn door_number(doors: [Door], index: Size) -> Int? {
  shape = doors[index].shape
  if doors.count(other => other.shape == shape) == 1 { return none }
  doors[..index].count(other => other.shape == shape) + 1
}

pub fn door_name(doors: [Door], index: Size) -> Text {
  shape = doors[index].shape.name
  if door_number(doors, index) is some(number) { "{shape} {number}" } else { "the {shape}" }
}

pub fn pointing(door: Door) -> Text {
  "pointing {door.wings().map(side => side.name).join(" and ")}"
}

expect guests.size == lobby.max_guests
