// Where each guest would end up. Like the rest of the forecast, it's read from the night's record,
// which is the one that the replay shows.
import ./night { Night }

pub type Fate = room(Size) | endless_loop | undecided

pub fn fate(night: Night, who: Size) -> Fate {
  spec guest = night.last_scene().guests[who]
  claim match result {
    :room(room) => guest == :in_room(room)
    :endless_loop => guest is not :in_room(_) and night.ending is :endless(_)
    :undecided => guest is not :in_room(_) and night.ending is not :endless(_)
  }

  if night.last_scene().guests[who] is :in_room(room) { return :room(room) }
  if night.ending is :endless(_) { :endless_loop } else { :undecided }
}
