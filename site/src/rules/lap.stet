// The lap that a stuck guest walks for ever. It's read from the night's loop, since nothing short
// of a repeat of the complete state shows that a guest will never get away.
import ./night { Night }
import ./scene { Guest }

// The guest is on the same square at both of these beats, facing the same way.
pub data Lap { start: Size, end: Size } where start < end

pub fn Lap.length(self) -> Size { @end - @start }

pub fn first_laps(night: Night) -> List<Lap?> {
  List.filled_by(night.last_scene().guests.size, who => first_lap(night, who))
}

// This is none for a guest who isn't stuck.
pub fn first_lap(night: Night, who: Size) -> Lap? {
  :endless(from) = night.ending else return none
  if night.last_scene().guests[who] is not :walking(_, _) { return none }

  // The lobby's whole loop is always a lap, but the guest may go round several times in it.
  var length: Size = 1
  while not repeats_in_loop(night, who, from, length) { length += 1 }

  var start = from
  while start > 0 and guest_at(night, who, start - 1) == guest_at(night, who, start - 1 + length) {
    start -= 1
  }

  Lap { start, end: start + length }
}

// Whether, at every beat of the loop, the guest is just as they will be `length` beats later.
fn repeats_in_loop(night: Night, who: Size, from: Size, length: Size) -> Bool {
  for at in from..night.length() {
    later = if at + length > night.length() {
      at + length - night.length() + from
    } else {
      at + length
    }

    if guest_at(night, who, at) != guest_at(night, who, later) { return false }
  }

  true
}

fn guest_at(night: Night, who: Size, beat: Size) -> Guest { night.scenes[beat].guests[who] }
