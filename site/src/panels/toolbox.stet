// The doors to choose from, and the buttons that take changes back.
import icons { Icon }
import widgets/tabs
import ../picture/figures
import ../rules/door { Door, Post, Shape }
import ../rules/names
import ../state/game
import ./icon_button { IconButton }

pub view Toolbox() {
  if game.here == :workshop {
    <tabs.Tabs
      id="jobs"
      aria-label="What to change"
      items={game.Job.all}
      selected={game.job}
      on.select={game.choose_job(value)}
    >
      view label(job) { {job.label} }
    </tabs.Tabs>
    <tabs.Panel id="jobs" class="job">
      match game.job {
        :doors => <Shapes/>
        :furnishings => <p class="furnishings">
          "Each room that you open brings another guest on the coach, up to six. They arrive in the order that their rooms were opened."
        </p>
      }
    </tabs.Panel>
  } else {
    <Shapes/>
  }
}

view Shapes() {
  <div class="shapes" role="group" aria-label="Doors to install">
    for shape in Shape.all if game.plan.stock.has(shape) {
      <button
        class="plain shape"
        class.used-up={game.plan.spare(shape) == 0}
        id="choose-{shape.name}"
        aria-pressed={game.chosen_shape == shape}
        on.click={game.choose_shape(shape)}
      >
        <ShapeIcon shape={shape}/>
        <b>{shape.label}</b>
        <small>"{game.plan.spare(shape)} left"</small>
      </button>
    }
  </div>
}

view ShapeIcon(shape: Shape) {
  live radius = shape.reach * 100

  <svg
    viewBox="{-@radius - 8} {-@radius - 8} {2 * @radius + 16} {2 * @radius + 16}"
    aria-hidden="true"
  >
    <circle r={@radius}/>
    <path d={figures.wings_path(Door { post: Post { x: 0, y: 0 }, shape, facing: :west })}/>
    <circle class="hub" r={@radius / 5}/>
  </svg>
}

pub view EditButtons() {
  <IconButton
    label="Undo"
    icon={icons.undo_2}
    disabled={not game.can_undo}
    on.click={game.undo_change()}
  />
  <IconButton
    label="Redo"
    icon={icons.redo_2}
    disabled={not game.can_redo}
    on.click={game.redo_change()}
  />
  <IconButton
    label="Remove all doors"
    icon={icons.trash_2}
    disabled={game.plan.doors.is_empty()}
    on.click={game.remove_all_doors()}
  />
}

pub view HintButton() {
  <button class="ghost hint" on.click={game.ask_for_hint()}>
    <Icon name={icons.lightbulb}/>"Hint"
  </button>
}

pub view Advice() {
  <p class="advice" class.complaint={not game.complaint.is_empty()} role="status">
    if not game.complaint.is_empty() {
      {game.complaint}
    } else if game.hint is some(:try_this(door)) {
      "Try the {door.shape.name} where the blue lines are, {names.pointing(door)}."
    } else if game.hint is some(:already_solved) {
      "These doors will do nicely. Let them in!"
    } else if game.job == :furnishings {
      "Click the floor for a palm, or the wall for a room. Click again to take it away."
    } else if game.plan.doors.is_empty() {
      "Click a brass stud to stand a door on it."
    } else {
      "Click a door's post to turn it, or drag it to move it."
    }
  </p>
}
