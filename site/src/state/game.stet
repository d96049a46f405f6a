// The plan that the player is working on, and every way to change it.
import extra/undo
import ../rules/door { Door, Post, Shape }
import ../rules/grid { Cell }
import ../rules/hints { Hint }
import ../rules/plan { Plan, Refusal }
import ../rules/workshop
import ./place { Place }
import ./saved

pub var here = place.from_address()
pub var plan = @here.saved_plan()
var history = undo.History<Plan>.new()

// The kind of door that a click on an empty post puts there.
pub var chosen_shape = first_choice(@plan)

// What a click in the lobby changes. Only the workshop lets the player choose.
pub table Job | label: Str {
  doors       | "Doors"
  furnishings | "Palms and rooms"
}

pub var job = Job.doors

// Why the last change was refused, if it was.
pub var complaint = ""

pub var hint: Hint? = none
pub live hinted_door = if @hint is some(:try_this(door)) { some(door) } else { none }

// However the plan came to change, a hint that's showing is true of it.
tested claim if @hint is some(:already_solved) { @tonight.is_won() }

tested claim if @hint is some(:try_this(door)) {
  not @plan.has(door) and @here.solution().has(door)
}

// The guest whose night is forecast. However the plan came to change, they're on its coach.
pub var chosen_guest: Size = 0
tested claim @chosen_guest < @plan.lobby.rooms.size

pub live tonight = @plan.play()
pub live forecast_guest = if saved.is_forecast_on { some(@chosen_guest) } else { none }
pub live has_hints = not @here.solution().is_empty()
pub live can_undo = @history.can_undo()
pub live can_redo = @history.can_redo()

pub fn go_to(destination: Place) {
  @here = destination
  @plan = destination.saved_plan()
  @history.clear()
  @hint = none
  @chosen_guest = 0
  @job = :doors
  choose_shape(first_choice(@plan))
}

// If another tab changes this place, this one keeps up, so that Undo can't erase the other's work.
task keep_up_with_other_tabs {
  restart on saved.outside_changes

  latest = @here.saved_plan()
  if latest != @plan {
    @plan = latest
    @history.clear()
    forget_what_is_outdated()
  }
}

pub fn choose_job(chosen: Job) {
  @job = chosen
  @complaint = ""
}

pub fn choose_shape(chosen: Shape) {
  @chosen_shape = chosen
  @complaint = ""
}

// Besides the player's own choice, these three are all that change the chosen kind within a place.
// Each readies the click that's likely to come next, and Undo takes none of them back.

// Otherwise the next click would move a door that's installed, while others wait in the toolbox.
fn choose_spare_if_used_up() {
  if @plan.spare(@chosen_shape) == 0 and first_spare(@plan) is some(kind) { @chosen_shape = kind }
}

// A door that's taken away is likely to be wanted on another post.
fn choose_returned_shape(returned: Door) { @chosen_shape = returned.shape }

// A click on the hinted post should bring the door that the hint asks for.
fn choose_hinted_shape(hinted: Door) { @chosen_shape = hinted.shape }

pub fn choose_guest(who: Size) { @chosen_guest = who }

// A click on a door turns it, and a click on an empty post puts a door there.
pub fn click_post(post: Post) {
  if @plan.door_at(post) is some(index) {
    change(it => it.rotate(index))
  } else {
    change(it => put_chosen_door(edit it, post))
    choose_spare_if_used_up()
  }
}

// A click and its preview both go through this, so that they agree.
fn put_chosen_door(edit changed: Plan, post: Post) {
  if @hinted_door is some(wanted) and wanted.post == post and wanted.shape == @chosen_shape {
    hints.bring_door(edit changed, wanted, @here.solution())
  } else {
    changed.put(post, @chosen_shape)
  }
}

// The plan that a click on this empty post would leave, or none if that would be refused.
pub fn preview(post: Post) -> Plan? {
  if @plan.door_at(post) is not none { return none }
  var trial = copy @plan
  put_chosen_door(edit trial, post) catch _ { return none }
  trial
}

pub fn drop_door(from: Post, to: Post) {
  index = @plan.door_at(from) else return
  if not @plan.lobby.has_post(to) { choose_returned_shape(@plan.doors[index]) }
  change(it => move_or_remove(edit it, index, to))
}

// A drop and its preview both go through this. A door that's dropped outside the lobby goes back in
// the toolbox.
fn move_or_remove(edit changed: Plan, index: Size, to: Post) {
  if changed.lobby.has_post(to) {
    changed.move(index, to)
  } else {
    changed.remove(changed.doors[index].post)
  }
}

pub fn preview_drop(from: Post, to: Post) -> Plan? {
  var trial = copy @plan
  move_or_remove(edit trial, try @plan.door_at(from), to) catch _ { return none }
  trial
}

pub fn remove_door(post: Post) {
  index = @plan.door_at(post) else return
  choose_returned_shape(@plan.doors[index])
  change(it => it.remove(post))
}

pub fn toggle_cell(cell: Cell) { change(it => it.set_lobby(workshop.toggled(it.lobby, cell))) }

pub fn rebook() {
  lobby = workshop.rebooked(@plan.lobby, @tonight) else return
  change(it => it.set_lobby(lobby))
}

pub fn ask_for_hint() {
  @complaint = ""
  if not @has_hints { return }
  if @tonight.is_won() {
    @hint = :already_solved
  } else if hints.next(@plan, @here.solution()) is some(door) {
    @hint = :try_this(door)
    choose_hinted_shape(door)
  }
}

pub fn remove_all_doors() { change(it => it.set_doors([])) }

pub fn undo_change() {
  if @history.undo(edit @plan) { after_change() }
}

pub fn redo_change() {
  if @history.redo(edit @plan) { after_change() }
}

fn change(make: fn(edit Plan) fails Refusal) {
  var changed = copy @plan
  make(edit changed) catch refusal {
    @complaint = refusal.message
    return
  }

  if changed != @plan { @history.record(replace(edit @plan, changed)) }
  after_change()
}

fn after_change() {
  forget_what_is_outdated()
  @here.keep(@plan)
}

fn forget_what_is_outdated() {
  @complaint = ""
  if @hint is some(shown) and shown.is_ended_by(@plan) { @hint = none }
  if @chosen_guest >= @plan.lobby.rooms.size { @chosen_guest = 0 }
}

fn first_spare(of: Plan) -> Shape? { Shape.all.first_where(kind => of.spare(kind) > 0) }
fn first_choice(of: Plan) -> Shape { first_spare(of) else of.stock[0] }
