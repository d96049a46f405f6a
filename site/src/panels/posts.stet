// The lobby while doors are being installed: its picture, with a button laid over each post.
import icons { Icon }
import ../picture/board { PlanBoard }
import ../picture/layout
import ../rules/door { Post }
import ../rules/names
import ../state/dragging
import ../state/game
import ../state/trying
import ./keys
import ./overlay { Cursor, OverlayButton }

pub view Installer() {
  var cursor = Cursor {}

  // When the posts go away, nothing hears the pointer or the focus leave, or a drag end.
  task forget_on_leaving {
    on_exit(() => trying.stop())
    await until false
  }

  <PlanBoard
    plan={game.plan}
    night={trying.night}
    chosen={game.forecast_guest}
    faint_door={trying.faint_door}
    hint={game.hinted_door}
  />
  <div role="group" aria-label="Posts">
    for post in game.plan.lobby.posts() key (post.x, post.y) {
      <Spot post={post} is_current={@cursor.is_at(post.x, post.y)} on.choose={@cursor = value}/>
    }
  </div>
}

view Spot(post: Post, is_current: Bool, on.choose: Cursor) {
  live patch = layout.patch_round(game.plan.lobby, layout.point_of(post))
  live has_door = game.plan.door_at(post) is not none
  live is_tried = trying.faint_door?.post == some(post)

  <div
    class="spot"
    class.current={is_current}
    style.left="{@patch.left}%"
    style.top="{@patch.top}%"
    style.width="{@patch.width}%"
  >
    <OverlayButton
      layer={:posts}
      x={post.x}
      y={post.y}
      is_current={is_current}
      on.choose={on.choose(value)}
      class="post"
      class.has-door={@has_door}
      class.is-free={game.preview(post) is not none}
      class.is-tried={@is_tried}
      aria-label={describe(post)}
      on.focus={trying.focus_on(post)}
      on.blur={trying.focus_on(none)}
      on.keydown={keys.press_on_post(event, post)}
      on.pointerenter={if not event.touch { trying.point_at(post) }}
      on.pointerleave={trying.point_at(none)}
      on.pointerdown={dragging.begin(event, post)}
      on.pointermove={dragging.track_pointer(event)}
      on.pointerup={dragging.drop(event)}
      on.pointercancel={dragging.cancel()}
      on.click={
        // The cursor's door shows its ×, and not every browser gives a clicked button the focus.
        on.choose(Cursor { x: post.x, y: post.y })
        if not dragging.is_end_of_drag(event) { game.click_post(post) }
      }
    />
    if @has_door { <RemoveButton post={post}/> }
  </div>
}

// On a touch screen, the × stands off from its door, and a line shows whose it is.
view RemoveButton(post: Post) {
  (across, down) = layout.clear_of_doors(game.plan, post)

  <button
    class="plain remove"
    tabindex="-1"
    aria-label="Remove the door at {post.x}, {post.y}"
    style.--across={across}
    style.--down={down}
    on.click={game.remove_door(post)}
  >
    <Icon name={icons.x}/>
  </button>
  <svg class="tether" viewBox="-0.5 -0.5 1 1" aria-hidden="true"><line x2={across} y2={down}/></svg>
}

fn describe(post: Post) -> Text {
  place = "Post {post.x}, {post.y}"
  index = game.plan.door_at(post) else return place
  "{place}: {names.door_name(game.plan.doors, index)}, {names.pointing(game.plan.doors[index])}"
}
