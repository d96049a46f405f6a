import ../rules/helpers { workshop_plan }

test "however crowded the lobby, a × has a square well away from every door" (seed: u64) {
  crowded = workshop_plan(seed)
  for door in crowded.doors {
    (across, down) = clear_of_doors(crowded, door.post)
    (x, y) = (F64(door.post.x) + across, F64(door.post.y) + down)
    expect 0.0 < x < F64(crowded.lobby.width + 2) and 0.0 < y < F64(crowded.lobby.height + 2)
    expect crowded.doors.all(other => (F64(other.post.x) - x).hypot(F64(other.post.y) - y) > 1.5)
  }
}
