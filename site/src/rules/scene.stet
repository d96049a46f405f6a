// Where everyone and everything is between two beats.
import ./door { Door }
import ./grid { Cell, Heading }

pub type Guest = on_coach | walking(Cell, Heading) | in_room(Size)

// This is the complete state: the next scene depends on nothing else but the lobby. The guests are
// in the order of their arrival. `pause` counts down the beats until the next may come in.
pub data Scene { guests: List<Guest>, doors: List<Door>, pause: Int }

pub fn Guest.cell(self) -> Cell? {
  match self {
    :walking(cell, _) => cell
    else => none
  }
}

pub fn opening(guest_count: Size, take doors: List<Door>) -> Scene {
  Scene { guests: List.filled(guest_count, Guest.on_coach), doors, pause: 0 }
}

pub spec fn Scene.is_vacant(self, cell: Cell) -> Bool {
  every guest in @guests { guest.cell() != some(cell) }
}

pub fn Scene.guest_at(self, cell: Cell) -> Size? {
  claim (result is none) == @is_vacant(cell)
  claim if result is some(who) { @guests[who].cell() == some(cell) }

  @guests.find_where(guest => guest.cell() == some(cell))
}

pub fn Scene.is_settled(self) -> Bool { @guests.all(guest => guest is :in_room(_)) }
