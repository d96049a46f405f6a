test "a drawing gives the walls, the palms and the rooms in their order" {
  lobby = from_drawing("""
    ##2##
    #..*#
    >...1
    #####
    """)

  expect (lobby.width, lobby.height, lobby.cells().size) == (3, 2, 20)
  expect lobby.tile(Cell { x: 4, y: 2 }) == :room(0)
  expect lobby.tile(Cell { x: 2, y: 0 }) == :room(1)
  expect lobby.tile(Cell { x: 3, y: 1 }) == :palm
  expect lobby.tile(Cell { x: 0, y: 2 }) == :entrance
  expect lobby.tile(Cell { x: 0, y: 1 }) == :wall
  expect lobby.tile(lobby.mat()) == :floor
}
