// A lift's panel of buttons, which light up as their floors are solved.
import icons { Icon }
import ../rules/floors
import ../state/game
import ../state/place { Place }

pub view Lift() {
  <nav aria-label="Floors">
    for index, floor in floors.all key index {
      is_solved = Place.floor(index).is_solved()
      <a
        href={Place.floor(index).address()}
        class.solved={is_solved}
        aria-current={if game.here == :floor(index) { "page" }}
        aria-label="Floor {index + 1}{if is_solved { ", solved" } else { "" }}"
        data-tip={floor.name}
      >
        "{index + 1}"
      </a>
    }
    <a
      href={Place.workshop.address()}
      aria-current={if game.here == :workshop { "page" }}
      aria-label="The Workshop"
      data-tip="The Workshop"
    >
      <Icon name={icons.hammer}/>
    </a>
  </nav>
}
