// A night put into words.
import ./beat { Move, Push }
import ./blame { Blocker, Detour }
import ./door { Door }
import ./fates { Fate }
import ./following { Parting }
import ./lap { Lap }
import ./lobby { Lobby }
import ./names
import ./night { Night }

pub data Verdict { headline: Text, detail: Text }

pub fn verdict(night: Night) -> Verdict {
  (beats, guests) = (night.length(), night.last_scene().guests.size)
  (headline, detail) = match night.ending {
    :settled if night.is_won() =>
      ("Sweet dreams", "Everyone is in the right room, after {beats} beats.")
    :settled => ("There's been a mix-up", "{night.happy_count()} of {guests} found the right room.")
    :endless(from) => (
      "An endless loop",
      "At beat {beats}, every guest and door is exactly as at beat {from}, so those {beats - from} beats will repeat for ever.",
    )
    :undecided => (
      "Still walking at dawn",
      "Nothing has repeated in {beats.with_commas()} beats. It may be a loop or it may not, and the night porter has gone home.",
    )
  }

  Verdict { headline, detail }
}

// What a guest's line says once this many beats have been played.
pub fn whereabouts(night: Night, who: Size, first_lap: Lap?, beats_done: Size) -> Text {
  match night.scenes[beats_done].guests[who] {
    :on_coach => "Waiting"
    :walking(_, _) if first_lap is some(first) and first.end <= beats_done => "Going in circles"
    :walking(_, heading) => "Walking {heading.name}"
    :in_room(room) if room == who => "In the right room"
    :in_room(room) => "In {names.guest(room)}'s room"
  }
}

pub fn outlook(night: Night) -> Text {
  "{night.happy_count()} of {night.last_scene().guests.size} would find the right room."
}

pub fn destination(fate: Fate, who: Size) -> Text {
  match fate {
    :room(room) if room == who => "Right room"
    :room(room) => "{names.guest(room)}'s room"
    :endless_loop => "Endless loop"
    :undecided => "Undecided"
  }
}

// Says whom a guest follows, and where the two part.
pub fn sentence(night: Night, who: Size) -> Text {
  name = names.guest(who)
  match following.course(night, who) {
    :leads => "{name} leads the way."
    :never_gets_in => "{name} never gets in."
    :follows(leader, :in_room) => "{name} follows {names.guest(leader)} all the way."
    :follows(leader, :night_ends) =>
      "{name} is still following {names.guest(leader)} when the night ends."
    :follows(leader, :parting(parting)) =>
      "{name} follows {names.guest(leader)}{how_they_part(night.installed_doors(), who, parting)}."
  }
}

fn how_they_part(doors: [Door], who: Size, parting: Parting) -> Text {
  turner = names.guest(parting.turner)
  match (parting.turner == who, parting.cause) {
    (true, :door(door)) => " until {names.door_name(doors, door)} turns {turner} aside"
    (true, :guest(other)) => " until {turner} bumps into {names.guest(other)}"
    (false, :door(door)) =>
      ", but goes on where {names.door_name(doors, door)} had turned {turner} aside"
    (false, :guest(other)) => ", but goes on where {turner} had bumped into {names.guest(other)}"
  }
}

// Says what misled a guest, and who's to blame.
pub fn explain(night: Night, who: Size, misleading: Detour?) -> Text {
  name = names.guest(who)
  detour = misleading else return "No door changed {name}'s way."
  door = names.door_name(night.installed_doors(), detour.door)
  effect = match detour.effect {
    :turns_aside => "{door} turned {name} aside"
    :lets_by => "{door} let {name} by"
  }

  because = if detour.blocker is some(blocker) { ", because {in_the_way(blocker)}" } else { "" }
  cause = match detour.last_turn {
    some(turn) => "{names.guest(turn.guest)} had turned it at beat {turn.beat}"
    none => "It was just as you had installed it"
  }

  "At beat {detour.beat}, {effect}{because}. {cause}."
}

pub fn in_the_way(blocker: Blocker) -> Text {
  name = names.guest(blocker.guest)
  match blocker.how {
    :had_hold => "{name} had hold of it"
    :in_sweep => "{name} was in its sweep"
  }
}

// Something that happened to a guest, other than walking on or meeting a wall. It plays out between
// `start` and `beat`.
pub data Entry { start: Size, beat: Size, guest: Size, text: Text }

pub fn entries(lobby: Lobby, night: Night) -> List<Entry> {
  laps = lap.first_laps(night)
  var found = List<Entry>()
  for at, moves in night.moves {
    for guest, move in moves {
      if describe(lobby, night, guest, move) is some(text) {
        found.push(Entry { start: at, beat: at + 1, guest, text })
      }

      if laps[guest] is some(first) and first.end == at + 1 {
        found.push(full_circle(guest, first))
      }
    }
  }

  found
}

fn full_circle(who: Size, first: Lap) -> Entry {
  Entry {
    start: first.start,
    beat: first.end,
    guest: who,
    text: "{names.guest(who)} has come full circle, and will go round every {first.length()} beats for ever.",
  }
}

fn describe(lobby: Lobby, night: Night, who: Size, move: Move) -> Text? {
  name = names.guest(who)
  match move {
    :stay | :walk | :bump(:wall) => none
    :come_in => "{name} comes in."
    :check_in(room) if room == who => "{name} finds the right room."
    :check_in(room) => "{name} walks into {names.guest(room)}'s room."
    :bump(:guest(other)) => "{name} bumps into {names.guest(other)}, and turns right."
    :push(push) =>
      describe_push(lobby, push, name, names.door_name(night.installed_doors(), push.door))
  }
}

fn describe_push(lobby: Lobby, push: Push, name: Str, door: Str) -> Text {
  trouble = match push.outcome {
    :turned => return "{name} pushes {door} a quarter turn {push.spin.name}."
    :jammed(cell, :wall) if lobby.tile(cell) == :palm => "A palm jams {door}"
    :jammed(_, :wall) => "The wall jams {door}"
    :jammed(_, :guest(other)) => "{names.guest(other)} is in the sweep of {door}"
    :lost_to(rival) => "{names.guest(rival)} arrived earlier and has hold of {door}"
  }

  "{trouble}, so {name} turns right."
}
