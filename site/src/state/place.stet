// The places in the hotel that an address can name. Addresses are read and written only here.
import router
import ../rules/door { Door }
import ../rules/floors
import ../rules/plan { Plan }
import ../rules/puzzle_link { Puzzle }
import ../rules/workshop
import ./saved

// Floors count from 0 here, and from 1 wherever a person sees them.
pub type Place = floor(Size) | workshop | shared(code: Text, puzzle: Puzzle)

// An address that names no place leads to the first floor that hasn't been solved.
pub fn from_address() -> Place { named_by_address() else :floor(next_unsolved(0) else 0) }

pub fn named_by_address() -> Place? {
  if router.query("puzzle") is some(code) and puzzle_link.read_puzzle(code) is some(puzzle) {
    return :shared(code, puzzle)
  }

  if router.query("floor") == "workshop" { return :workshop }
  if router.query("floor")?.to_int() is some(number) and 1 <= number <= floors.all.size {
    return :floor(number - 1)
  }

  none
}

// Whether the address has a puzzle's link in it, even a damaged one.
pub fn is_puzzle_in_address() -> Bool { router.query("puzzle") is not none }

// The address that `named_by_address` reads back as this place.
pub fn Place.address(self) -> Href {
  match self {
    :floor(index) => "?floor={index + 1}"
    :workshop => "?floor=workshop"
    :shared(code, _) => puzzle_address(code)
  }
}

pub fn puzzle_address(code: Str) -> Href { "?puzzle={code}" }

// Looks upward from this floor, and then goes round to those below it.
pub fn next_unsolved(from: Size) -> Size? {
  for step in 0..floors.all.size {
    index = (from + step) % floors.all.size
    if not Place.floor(index).is_solved() { return index }
  }

  none
}

pub fn Place.key(self) -> Text {
  match self {
    :floor(index) => "floor-{index + 1}"
    :workshop => "workshop"
    :shared(code, _) => code
  }
}

pub fn Place.is_solved(self) -> Bool { saved.is_solved(@key()) }

// The place as the player last left it.
pub fn Place.saved_plan(self) -> Plan {
  doors = saved.doors_at(@key())
  match self {
    :floor(index) => Plan(floors.all[index].lobby, floors.all[index].stock(), doors: doors)
    :shared(_, puzzle) => Plan(puzzle.lobby, puzzle.stock, doors: doors)
    :workshop => {
      lobby = workshop.read_lobby(saved.workshop_code()) else workshop.first_lobby
      Plan(lobby, workshop.stock, doors: doors)
    }
  }
}

pub fn Place.keep(self, plan: Plan) {
  if self == :workshop {
    saved.keep_workshop(@key(), workshop.lobby_code(plan.lobby), plan.doors)
  } else {
    saved.keep_doors(@key(), plan.doors)
  }
}

// The doors that hints are drawn from.
pub fn Place.solution(self) -> List<Door> {
  match self {
    :floor(index) => floors.all[index].solution
    else => []
  }
}

pub data Sign { eyebrow: Text, name: Text, note: Text }

pub fn Place.sign(self) -> Sign {
  match self {
    :floor(index) => Sign {
      eyebrow: "Floor {index + 1} of {floors.all.size}",
      name: floors.all[index].name,
      note: floors.all[index].note,
    }
    :workshop => Sign {
      eyebrow: "The basement",
      name: "The Workshop",
      note: "Lay out a lobby of your own, with doors to spare. Once everyone finds the right room, you can send it to a friend as a puzzle.",
    }
    :shared(_, _) => Sign {
      eyebrow: "The annex",
      name: "A Private Function",
      note: "Somebody has laid out this lobby for you, and chosen its doors. There are no hints in the annex.",
    }
  }
}
