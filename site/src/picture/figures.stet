// The parts of the picture that move: the guests and the doors.
import ../rules/door { Door }
import ../rules/names
import ./layout { cell_size, move_to, point_of }
import ./motion { Pose }

// A guest is drawn facing east, and then turned. The initial on the hat stays upright.
pub view Walker(who: Size, pose: Pose, ...g) {
  <g
    class="walker guest-{who}"
    transform="translate({pose.x.to_fixed(0)} {pose.y.to_fixed(0)}) scale({pose.scale.to_fixed(2)})"
    ...
  >
    <g
      class="body"
      class.tucked-up={pose.is_tucked_up}
      transform="rotate({pose.degrees.to_fixed(0)})"
    >
      <ellipse class="shoe" cx={14.0 + pose.stride * 12.0} cy="-11" rx="13" ry="7"/>
      <ellipse class="shoe" cx={14.0 - pose.stride * 12.0} cy="11" rx="13" ry="7"/>
      <rect class="suitcase" x={pose.stride * 6.0 - 19.0} y="24" width="34" height="13" rx="3"/>
      <ellipse class="coat" cx="-3" rx="16" ry="30"/>
    </g>
    <circle class="hat" r="20"/>
    <text y="8">{names.initial(who)}</text>
  </g>
}

// The circle that a door turns in, which is inlaid in the floor.
pub view Circle(door: Door) {
  live post = point_of(door.post)

  <circle class="door-circle" cx={@post.x} cy={@post.y} r={door.shape.reach * cell_size - 4}/>
}

// `swing` is how many degrees the door has turned from where it's facing. Its hub takes the color
// of the last guest to turn it.
pub view Wings(door: Door, swing: F64 = 0.0, number: Int? = none, turned_by: Size? = none, ...g) {
  live outline = wings_path(door)

  <g
    class="door {layout.color_class(turned_by)}"
    class.is-turned={turned_by is not none}
    transform={move_to(point_of(door.post))}
    ...
  >
    <g class="wings" transform="rotate({swing.to_fixed(0)})">
      <path class="frame" d={@outline}/>
      <path class="brass" d={@outline}/>
      <path class="glass" d={@outline}/>
    </g>
    <circle class="hub" r="17"/>
    if number is some(shown) { <text y="8">"{shown}"</text> }
  </g>
}

// A line along each wing, from a post at the origin.
pub fn wings_path(door: Door) -> Text {
  length = door.shape.reach * cell_size - 12
  door.wings().map(side => "M0 0l{side.dx * length} {side.dy * length}").join("")
}
