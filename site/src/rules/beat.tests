import ./door { Post, Shape }
import ./lobby

// The doors in these tests stand at (3, 3), with the palm, if there's one, to the south-east.
const open_floor = lobby.from_drawing("""
  ######
  #....#
  >....1
  #....#
  #....#
  ######
  """)

const with_palm = Lobby { ..open_floor, palms: [Cell { x: 3, y: 3 }] }

fn door(shape: Shape, facing: Heading) -> Door { Door { post: Post { x: 3, y: 3 }, shape, facing } }
fn at(x: Int, y: Int, heading: Heading) -> Guest { :walking(Cell { x, y }, heading) }
fn pushed(spin: Spin, outcome: Outcome) -> Move { :push(Push { door: 0, spin, outcome }) }

fn play_once(hall: Lobby, guests: List<Guest>, doors: List<Door>) -> Beat {
  play(hall, Scene { guests, doors, pause: 0 })
}

test "guests walk straight on, turn right at a wall or a guest, and stop in any room" {
  guests: List<Guest> = [at(1, 4, :east), at(4, 1, :east), at(2, 3, :south), at(4, 2, :east)]
  beat = play_once(open_floor, guests, [])
  expect beat.moves == [:walk, :bump(:wall), :bump(:guest(0)), :check_in(0)]
  expect beat.after.guests == [at(2, 4, :east), at(4, 1, :south), at(2, 3, :west), :in_room(0)]
}

test "nobody leaves by the entrance" {
  expect play_once(open_floor, [at(1, 2, :west)], []).after.guests == [at(1, 2, :north)]
}

test "the coach lets one guest off every three beats" {
  var now = Scene { guests: [:on_coach, :on_coach, :on_coach], doors: [], pause: 0 }
  var arrivals = List<(Int, Size)>()
  for number in 1..=8 {
    beat = play(open_floor, now)
    if beat.moves.find(:come_in) is some(who) { arrivals.push((number, who)) }
    now = beat.after
  }

  expect arrivals == [(1, 0), (4, 1), (7, 2)]
}

test "the line waits while somebody is on the mat" {
  expect play_once(open_floor, [at(1, 2, :west), :on_coach], []).moves == [:bump(:wall), :stay]
}

test "a guest pushes through, and leaves the door a quarter turn round" {
  beat = play_once(with_palm, [at(2, 2, :east)], [door(:elbow, :west)])
  expect beat.after.guests == [at(3, 2, :east)]
  expect beat.after.doors == [door(:elbow, :north)]
}

test "a palm in the sweep of any wing jams the door" {
  beat = play_once(with_palm, [at(2, 2, :east)], [door(:elbow, :north)])
  expect beat.moves == [pushed(:clockwise, :jammed(Cell { x: 3, y: 3 }, :wall))]
  expect beat.after.guests == [at(2, 2, :south)]
  expect beat.after.doors == [door(:elbow, :north)]
}

test "a guest in the sweep jams the door, unless they arrived earlier and have just stepped out" {
  (pusher, bystander) = (at(2, 2, :east), at(3, 3, :south))
  jammed = play_once(open_floor, [pusher, bystander], [door(:elbow, :north)])
  expect jammed.moves[0] == pushed(:clockwise, :jammed(Cell { x: 3, y: 3 }, :guest(1)))
  cleared = play_once(open_floor, [bystander, pusher], [door(:elbow, :north)])
  expect cleared.moves[1] == pushed(:clockwise, :turned)
}

test "when two push at once, the earlier arrival turns the door, and it turns only once" {
  (north, south) = (at(2, 2, :east), at(3, 3, :west))
  for guests in [[north, south], [south, north]] {
    beat = play_once(open_floor, [guests[0], guests[1]], [door(:bar, :north)])
    expect beat.moves == [pushed(:clockwise, :turned), :walk]
    expect beat.after.doors == [door(:bar, :east)]
  }
}

test "a later arrival doesn't get a door that an earlier one is pushing in vain" {
  (behind, in_front) = (at(2, 3, :north), at(2, 2, :east))
  beat = play_once(open_floor, [behind, in_front], [door(:tee, :north)])
  expect beat.moves[1] == pushed(:clockwise, :lost_to(0))
  expect beat.after.doors == [door(:tee, :north)]
  expect beat.after.guests == [at(2, 3, :east), at(2, 2, :south)]

  // Had they arrived the other way round, that same push would have worked.
  swapped = play_once(open_floor, [in_front, behind], [door(:tee, :north)])
  expect swapped.moves[0] == pushed(:clockwise, :turned)
}
