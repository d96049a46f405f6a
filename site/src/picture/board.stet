import ../rules/lobby { Lobby }
import ../rules/plan { Plan }
import ../rules/scene
import ./figures { Drum, Walker, Wings }
import ./layout
import ./motion
import ./scenery { Coach, Scenery }

view Frame(lobby: Lobby, children: view()) {
  <svg
    class="board"
    viewBox="{-layout.street_width} 0 {layout.width(lobby)} {layout.height(lobby)}"
    role="img"
    aria-label="The lobby, seen from above"
  >
    children()
  </svg>
}

// The lobby before the coach unloads.
pub view PlanBoard(plan: Plan) {
  live opening = scene.opening(plan.lobby.rooms.size, plan.doors)

  <Frame lobby={plan.lobby}>
    <Scenery lobby={plan.lobby}>
      for index, door in plan.doors key index { <Drum door={door}/> }
    </Scenery>
    <Coach lobby={plan.lobby}/>
    for index, door in plan.doors key (index, door.facing) { <Wings door={door}/> }
    for who in 0..plan.lobby.rooms.size {
      <Walker who={who} pose={motion.at_rest(plan.lobby, @opening, who)}/>
    }
  </Frame>
}
