import ./door { Post, Shape }
import ./lobby
import ./night

const hall = lobby.from_drawing("""
  ####3#
  #....#
  >....1
  #..*.#
  ##2###
  """)

fn night_with(shape: Shape, facing: Heading) -> Night {
  night.run(hall, [Door { post: Post { x: 3, y: 3 }, shape, facing }])
}

// Each guest pushes from this cell, two beats after they come in at beat 1, 4 or 7.
fn detour(beat: Size, effect: Effect, last_turn: Instant?) -> Detour {
  Detour { beat, cell: Cell { x: 2, y: 2 }, door: 0, effect, last_turn }
}

test "the guest who left a door jammed is named, and not the last to push it" {
  played = night_with(:elbow, :west)
  first_turn = Instant { beat: 3, guest: 0 }
  expect detours(hall, played, 0) == []
  expect detours(hall, played, 1) == [detour(6, :turns_aside, first_turn)]
  expect detours(hall, played, 2) == [detour(9, :turns_aside, first_turn)]
}

test "nobody is named for a door that's still as it was installed" {
  expect detours(hall, night_with(:elbow, :north), 1) == [detour(6, :turns_aside, none)]
}

test "a guest can be misled by a door that somebody has freed" {
  // The second guest is turned aside, and swings the tee back on the way out.
  played = night_with(:tee, :west)
  expect detours(hall, played, 2) == [detour(9, :lets_by, Instant { beat: 7, guest: 1 })]
}

test "the last door that somebody else turned gets the blame, or else the last door" {
  by_first = detour(5, :turns_aside, Instant { beat: 2, guest: 0 })
  by_second = detour(8, :lets_by, Instant { beat: 6, guest: 1 })
  by_herself = detour(12, :turns_aside, Instant { beat: 9, guest: 2 })
  as_installed = detour(15, :turns_aside, none)
  expect most_to_blame([by_first, by_second, by_herself, as_installed], 2) == some(by_second)
  expect most_to_blame([by_herself, as_installed], 2) == some(as_installed)
  expect most_to_blame([], 2) is none
}

test "a guest in the way ranks with a door that somebody else turned, so the later is blamed" {
  blocked = Detour {
    ..detour(8, :turns_aside, none),
    blocker: Blocker { guest: 1, how: :in_sweep },
  }

  before = detour(5, :turns_aside, Instant { beat: 2, guest: 0 })
  after = detour(12, :lets_by, Instant { beat: 9, guest: 0 })
  expect most_to_blame([before, blocked, detour(15, :turns_aside, none)], 2) == some(blocked)
  expect most_to_blame([blocked, after], 2) == some(after)
}
