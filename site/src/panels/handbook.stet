// The rules: in brief beside the lobby, and in full in a dialog that shows each door at work.
import icons
import widgets/dialog
import widgets/shortcuts
import ../picture/board { NightBoard }
import ../picture/motion { Playhead }
import ../rules/lessons { Lesson }
import ../rules/night
import ./icon_button { IconButton }
import ./keys

pub var is_open = false

pub fn open() { @is_open = true }

pub view HouseRules() {
  <section class="house-rules">
    <h3 class="eyebrow">"House rules"</h3>
    <ul>
      <li>"Get every guest into the room with their name on it."</li>
      <li>"Guests walk straight ahead, and turn right when they're blocked."</li>
      <li>"Pushing through a door leaves it a quarter turn round for whoever comes next."</li>
      <li>"A door won't turn if a wall, a palm or another guest is in its sweep."</li>
    </ul>
    <button class="link" on.click={open()}>"See the doors at work"</button>
  </section>
}

pub view Handbook() {
  // The dialog doesn't hear an Escape that hides a tooltip, such as Close's, but this does.
  task close_on_escape {
    await Window.wait_for_key("Escape")
    @is_open = false
  }

  <dialog.Dialog class="handbook" aria-label="The porter's handbook" on.close={@is_open = false}>
    <div class="top">
      <h2>"The porter's handbook"</h2>
      <IconButton label="Close" icon={icons.x} on.click={@is_open = false}/>
    </div>
    <div class="lessons">
      for lesson in lessons.all { <Demonstration lesson={lesson}/> }
    </div>
    <div class="small-print">
      <section>
        <h3 class="eyebrow">"The small print"</h3>
        <ul>
          <li>
            "A guest comes in every three beats. In each beat they move in the order of their arrival, and a right turn takes the whole beat."
          </li>
          <li>
            "Walls, palms, other guests and doors that won't turn all block the way. Any room takes anybody who walks into it."
          </li>
          <li>
            "If two guests push a door in one beat, it goes to the earlier arrival, even if it jams for them."
          </li>
          <li>
            "A loop is declared only when every guest and door repeats an earlier state. After {night.max_beats.with_commas()} beats without one, the night is left undecided."
          </li>
          <li>
            "If a night ends in a loop, a stuck guest is “Going in circles” from the end of their first lap. Click that entry in their story to watch the lap."
          </li>
        </ul>
      </section>
      <section>
        <h3 class="eyebrow">"The forecast"</h3>
        <ul>
          <li>
            "The list says where each guest would end up. Click a guest's line, or press 1 to 6, and the dotted line is their walk."
          </li>
          <li>
            "Thin wings show a door as that guest will first find it, with the color and the hat of whoever last turned it."
          </li>
          <li>
            "A guest follows the earlier arrival whose moves match theirs for longest. The marked square is where the two part."
          </li>
          <li>
            "Point at an empty post, reach it by the keys or drag a door, and the forecast is for that change. Nothing moves until you click or let go."
          </li>
          <li>"To work it out alone, switch the forecast off. Then only Ada's walk shows."</li>
        </ul>
      </section>
      <section class="wide-only">
        <h3 class="eyebrow">"Keys"</h3>
        <p class="post-keys">
          "Tab to the posts, and the arrows move between them. Enter installs or turns a door, and Delete removes it."
        </p>
        <shortcuts.Sheet commands={keys.commands}/>
      </section>
    </div>
  </dialog.Dialog>
}

view Demonstration(lesson: Lesson) {
  live played = night.run(lesson.lobby, [lesson.door])
  var time = F64(@played.length())

  // It holds the finished picture for a few beats, and then starts again.
  task repeat {
    if Window.matches_media("(prefers-reduced-motion: reduce)") { return }
    start = await Window.next_frame()
    loop {
      now = await Window.next_frame()
      @time = min((now - start) / 400.0 % 22.0, F64(@played.length()))
    }
  }

  <figure>
    <NightBoard lobby={lesson.lobby} night={@played} now={Playhead.at(@time)} is_close_up={true}/>
    <figcaption>
      <b>{lesson.shape.label}</b>" "<small>{lesson.wings}</small>
      <p>{lesson.text}</p>
    </figcaption>
  </figure>
}
