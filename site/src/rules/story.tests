import ./floors
import ./grid { Cell }
import ./night

test "the first floor's night, in words" {
  floor = floors.all[0]
  told = entries(floor.lobby, night.run(floor.lobby, floor.solution))
  expect told.map(entry => "{entry.beat} {entry.text}") == [
    "1 Ada comes in.",
    "4 Ben comes in.",
    "5 Ada pushes the elbow a quarter turn clockwise.",
    "8 Ada finds the right room.",
    "8 A palm jams the elbow, so Ben turns right.",
    "12 Ben finds the right room.",
  ]
}

test "each reason for a door not turning is told apart" {
  hall = floors.all[0].lobby
  (outside, inside) = (Cell { x: 3, y: 0 }, Cell { x: 3, y: 1 })
  outcomes: List<beat.Outcome> = [:jammed(outside, :wall), :jammed(inside, :guest(2)), :lost_to(0)]
  expect outcomes.map(
    outcome => describe_push(hall, Push { door: 0, spin: :clockwise, outcome }, "Ben", "tee 2")
  )
    == [
      "The wall jams tee 2, so Ben turns right.",
      "Cleo is in the sweep of tee 2, so Ben turns right.",
      "Ada arrived earlier and has hold of tee 2, so Ben turns right.",
    ]
}

test "a night that was cut short isn't called a loop" {
  cut_short = verdict(night.run(floors.all[0].lobby, [], limit: 5))
  expect cut_short.headline == "Still walking at dawn"
  expect cut_short.detail.starts_with("Nothing has repeated in 5 beats.")
}
