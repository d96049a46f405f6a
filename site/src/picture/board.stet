import ../rules/blame { Detour }
import ../rules/door { Door }
import ../rules/following
import ../rules/lobby { Lobby }
import ../rules/names
import ../rules/night { Night }
import ../rules/plan { Plan }
import ../rules/thin_wings
import ./figures { Circle, Walker, Wings }
import ./layout { cell_size }
import ./marks
import ./motion { Playhead }
import ./scenery { Coach, Scenery }
import ./threads

// A close-up shows the floor alone, less the edge that the doorways spill over.
view Frame(lobby: Lobby, is_close_up: Bool = false, children: view()) {
  live whole = "{-layout.street_width} 0 {layout.width(lobby)} {layout.height(lobby)}"
  live floor = "104 104 {lobby.width * cell_size - 8} {lobby.height * cell_size - 8}"

  <svg
    class="board"
    viewBox={if is_close_up { @floor } else { @whole }}
    role="img"
    aria-label="The lobby, seen from above"
  >
    children()
  </svg>
}

// The lobby before the coach unloads. `faint_door` is one that the player is thinking of, and
// `night` is the one that's forecast, whose doors may not be the plan's. With no `chosen` guest,
// all that's shown of it is Ada's walk.
pub view PlanBoard(
  plan: Plan,
  night: Night,
  chosen: Size?,
  faint_door: Door? = none,
  hint: Door? = none,
) {
  live tried = night.installed_doors()

  // Doors have the numbers that the forecast's sentence knows them by.
  fn number(door: Door) -> Int? { names.door_number(@tried, try @tried.find(door)) }

  <Frame lobby={plan.lobby}>
    <Scenery lobby={plan.lobby}>
      for index, door in plan.doors key index { <Circle door={door}/> }
      if faint_door is some(door) { <g class="faint-door"><Circle door={door}/></g> }
      if chosen is some(who) and following.course(night, who).parting_square() is some(cell) {
        <marks.PartingSquare cell={cell} who={who}/>
      }
      <threads.DottedLine lobby={plan.lobby} night={night} who={chosen else 0}/>
    </Scenery>
    <Coach lobby={plan.lobby}/>
    for index, door in plan.doors key (index, door.facing) {
      <Wings
        class="installed"
        class.leaving={not @tried.has(door)}
        door={door}
        number={number(door)}
      />
    }
    if hint is some(door) { <marks.Blueprint door={door}/> }
    if faint_door is some(door) {
      <Wings class="faint-door" door={door} number={number(door)}/>
    }
    if chosen is some(who) {
      <g class="all-thin-wings">
        for thin in thin_wings.found_by(night, who) key (thin.door.post.x, thin.door.post.y) {
          <marks.ThinWings thin={thin}/>
        }
      </g>
    }
    for who in 0..plan.lobby.rooms.size {
      <Walker who={who} pose={motion.at_rest(plan.lobby, night.scenes[0], who)}/>
    }
  </Frame>
}

// While a guest is picked out, every thread fades but theirs and those of whoever the blame names.
pub view NightBoard(
  lobby: Lobby,
  night: Night,
  now: Playhead,
  picked_out: Size? = none,
  misleading: Detour? = none,
  is_close_up: Bool = false,
) {
  live beat = now.beat
  live done = now.beats_done()
  live doors = night.scenes[@beat].doors
  live is_asleep = @done == night.length() and night.is_won()
  live blocker = misleading?.blocker?.guest
  live turner = misleading?.last_turn?.guest

  <Frame lobby={lobby} is_close_up={is_close_up}>
    <Scenery lobby={lobby}>
      for index, door in @doors key index { <Circle door={door}/> }
      <marks.Dusk lobby={lobby} has_fallen={@is_asleep}/>
      for who in 0..lobby.rooms.size {
        is_faded = picked_out is some(guest)
          and who != guest
          and @blocker != some(who)
          and @turner != some(who)
        <threads.Thread
          lobby={lobby}
          night={night}
          who={who}
          now={now}
          class.faded={is_faded}
          class.glowing={@is_asleep}
        />
      }
    </Scenery>
    <Coach lobby={lobby}/>
    if @beat > 0 { <marks.Jams moves={night.moves[@beat - 1]}/> }
    for index, door in @doors key index {
      <Wings
        door={door}
        swing={motion.swing(night, index, now)}
        number={names.door_number(@doors, index)}
        turned_by={blame.last_to_turn(night, index, @beat)}
      />
    }
    if misleading is some(detour) and @beat >= (detour.last_turn?.beat else 0) {
      <marks.Accusation lobby={lobby} door={@doors[detour.door]} detour={detour}/>
    }
    for who in 0..lobby.rooms.size {
      <Walker who={who} pose={motion.pose(lobby, night, who, now)}/>
    }
    <marks.RoomBadges lobby={lobby} scene={night.scenes[@done]}/>
  </Frame>
}
