// Watching a night play out.
import ../picture/motion { Playhead }
import ../rules/blame { Detour }
import ../rules/lap { Lap }
import ../rules/lobby { Lobby }
import ../rules/night { Night }
import ../rules/story { Entry }
import ./game
import ./saved

const beats_a_second = 3.2

pub table Speed | label: Str | factor: F64 {
  stroll        | "1×"       | 1.0
  brisk         | "2×"       | 2.0
  dash          | "5×"       | 5.0
}

// `laps` has each guest's first lap, if they get stuck.
pub data Film { lobby: Lobby, night: Night, laps: List<Lap?>, entries: List<Entry> }

// This is none while the player is installing doors.
pub var film: Film? = none

// Both of these are in beats. Time runs on until it gets to the goal, so that a pause or a step
// never leaves anybody between two cells.
var time = 0.0
var goal: Size = 0

pub var is_playing = false
pub var speed = Speed.stroll

// This stays true if the player winds back afterward.
pub var has_seen_end = false

// The guest whose thread and story are picked out.
pub var picked_out: Size? = none

pub live length = if @film is some(shown) { shown.night.length() } else { 0 }
pub live playhead = Playhead.at(@time)

// Views that read these, and not the playhead, change once a beat and not once a frame.
pub live beat = @playhead.beat
pub live beats_done = @playhead.beats_done()

// The detour that's blamed for the picked-out guest going astray, once the player has seen the end.
pub live misleading = find_misleading()

fn find_misleading() -> Detour? {
  (shown, who) = (try @film, try @picked_out)
  if not @has_seen_end or not shown.night.is_astray(who) { return none }
  blame.misleading(shown.lobby, shown.night, who)
}

pub fn start() {
  close()
  (lobby, night) = (game.plan.lobby, game.tonight)
  @film = Film { lobby, night, laps: lap.first_laps(night), entries: story.entries(lobby, night) }
  play()
}

pub fn close() {
  (@time, @goal) = (0.0, 0)
  (@is_playing, @has_seen_end) = (false, false)
  @picked_out = none
  @film = none
}

// A replay is of one plan, so it ends if another tab changes that.
task close_if_outdated {
  restart on game.plan

  if @film is some(shown)
      and (shown.lobby != game.plan.lobby or shown.night.installed_doors() != game.plan.doors) {
    close()
  }
}

pub fn play_or_pause() {
  if @is_playing { pause() } else { play() }
}

fn play() {
  if @beats_done == @length { seek(0) }
  @goal = @length
  @is_playing = true
}

pub fn play_between(from: Int, to: Size) {
  seek(from)
  @goal = to
  @is_playing = true
}

// Plays from just before the door was turned, until it has misled the guest.
pub fn show_detour(detour: Detour) {
  play_between((detour.last_turn?.beat else detour.beat) - 2, detour.beat)
}

fn pause() {
  @goal = @beat
  @is_playing = false
}

// A step that's still under way is finished at once.
pub fn step_forward() {
  seek(if @is_playing { @beat } else { @goal })
  @goal = min(@goal + 1, @length)
}

pub fn step_back() { seek(@beat - 1) }

pub fn seek(to: Int) {
  @goal = to.clamp(0, @length)
  arrive()
}

pub fn toggle_picked_out(who: Size) {
  @picked_out = if @picked_out == some(who) { none } else { who }
}

pub fn change_speed() { @speed = Speed.all[(Int(@speed) + 1) % Speed.all.size] }

fn arrive() {
  @time = F64(@goal)
  @is_playing = false
  if @goal == @length and not @has_seen_end { finish() }
}

fn finish() {
  shown = @film else return
  @has_seen_end = true
  saved.mark_if_won(game.here.key(), shown.night)
  for who in 0..shown.lobby.rooms.size {
    if @picked_out is none and shown.night.is_astray(who) { @picked_out = who }
  }
}

task run_clock {
  run while @time < F64(@goal)

  var last_frame = await Window.next_frame()
  loop {
    now = await Window.next_frame()

    // A hidden tab gets no frames, so a long gap counts as a short one.
    seconds = min(now - last_frame, 100.0) / 1000.0
    last_frame = now
    @time += seconds * beats_a_second * @speed.factor
    if @time >= F64(@goal) { arrive() }
  }
}
