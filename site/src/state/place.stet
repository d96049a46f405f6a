// The places in the hotel that an address can name.
import router
import ../rules/door { Door }
import ../rules/floors
import ../rules/plan { Plan }
import ./saved

// Floors count from 0 here, and from 1 wherever a person sees them.
pub type Place = floor(Size)

// An address that names no place leads to the first floor that hasn't been solved.
pub fn from_address() -> Place {
  if router.query("floor")?.to_int() is some(number) and 1 <= number <= floors.all.size {
    return :floor(number - 1)
  }

  :floor(first_unsolved() else 0)
}

pub fn first_unsolved() -> Size? {
  for index in 0..floors.all.size {
    if not Place.floor(index).is_solved() { return index }
  }

  none
}

pub fn Place.key(self) -> Text {
  match self {
    :floor(index) => "floor-{index + 1}"
  }
}

pub fn Place.is_solved(self) -> Bool { saved.is_solved(@key()) }

// The place as the player last left it.
pub fn Place.saved_plan(self) -> Plan {
  doors = saved.doors_at(@key())
  match self {
    :floor(index) => Plan(floors.all[index].lobby, floors.all[index].stock(), doors: doors)
  }
}

// The doors that hints are drawn from.
pub fn Place.solution(self) -> List<Door> {
  match self {
    :floor(index) => floors.all[index].solution
  }
}

pub data Sign { eyebrow: Text, name: Text, note: Text }

pub fn Place.sign(self) -> Sign {
  match self {
    :floor(index) => Sign {
      eyebrow: "Floor {index + 1} of {floors.all.size}",
      name: floors.all[index].name,
      note: floors.all[index].note,
    }
  }
}
