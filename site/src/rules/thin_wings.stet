// The forecast's thin wings, which show each door as a guest will find it.
import ./blame { Instant }
import ./door { Door }
import ./laws
import ./lobby { Lobby }
import ./night { Night }
import ./night_facts

// A door that a guest finds with its wings moved, and the last guest to have turned it.
pub data ThinWings { door: Door, turned_by: Size }

pub fn found_by(night: Night, who: Size) -> List<ThinWings> {
  claim every thin: ThinWings {
    result.has(thin)
      == any index in 0..night.scenes[0].doors.size { of_door(night, who, index) == some(thin) }
  }

  var found = List<ThinWings>()
  for index in 0..night.installed_doors().size {
    if of_door(night, who, index) is some(thin) { found.push(thin) }
  }

  found
}

// The door as it stands just before the guest's first move from inside its circle, unless that's as
// it was installed. An earlier arrival may have turned it in that very beat.
fn of_door(night: Night, who: Size, index: Size) -> ThinWings? {
  // There was such a move, and whoever is named was the last to turn the door before it.
  claim if result is some(thin) {
    any at in 0..night.moves.size {
      first_moves_in_circle(night, who, index, at) and any beat in 1..=at + 1 {
        blame.is_last_turn(
          night.moves,
          index,
          Instant { beat: at + 1, guest: who },
          Instant { beat, guest: thin.turned_by },
        )
      }
    }
  }

  installed = night.installed_doors()[index]
  at = try night.scenes[..night.length()].find_where(scene => {
    scene.guests[who].cell() is some(cell) and installed.covers(cell)
  })

  turn = try blame.last_turn(night.moves, index, Instant { beat: at + 1, guest: who })
  door = night.scenes[turn.beat].doors[index]
  if door.wings() == installed.wings() { none } else { ThinWings { door, turned_by: turn.guest } }
}

spec fn first_moves_in_circle(night: Night, who: Size, index: Size, at: Size) -> Bool {
  is_in_circle(night, who, index, at)
    and every earlier in 0..at { not is_in_circle(night, who, index, earlier) }
}

spec fn is_in_circle(night: Night, who: Size, index: Size, at: Size) -> Bool {
  installed = night.scenes.first()?.doors.get(index) else return false
  guest = night.scenes.get(at)?.guests.get(who) else return false
  guest.cell() is some(cell) and installed.touches(cell)
}

// The harm would be to show a door that the guest doesn't meet, or to hide one that they do.
pub proof fn door_is_met(lobby: Lobby, night: Night, who: Size, index: Size, at: Size) {
  require night.keeps_the_rules(lobby) and at < night.moves.size
  require first_moves_in_circle(night, who, index, at) and of_door(night, who, index) returns _

  spec installed = night.scenes[0].doors[index]
  spec met = laws.situation(
    lobby,
    night.scenes[at],
    night.moves[at],
    night.scenes[at + 1].guests,
    who,
  ).door(index)
  claim match of_door(night, who, index) {
    none => met.wings() == installed.wings()
    some(thin) => thin.door == met and met.wings() != installed.wings()
  }

  since = blame.last_turn(night.moves, index, Instant { beat: at + 1, guest: who })?.beat else 0
  if since <= at { night_facts.door_stays(lobby, night, index, since, at) }
}
