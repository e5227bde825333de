// The game that's being played, and the state of the case's controls.
import storage
import widgets/toasts
import ./dial { Notches, notches_per_turn }
import ./game { Game, Stars }
import ./level { Lane, Level, Setting }
import ./progress { Progress }
import ./puzzle { Run }
import ./train { Peg, Teeth }

const first_peg = Peg { lane: :front(0), role: :driver }

live saved = storage.slot("gearbox", Progress())

// Tabs share their games, but each has its own level.
pub var level = @saved.value.last_level

pub live current = @saved.value.game(@level)
pub live box = @current.box
pub live box_title = "{@box.level.title} · No. {@current.serial}"

pub var levers = Setting {}

// The peg that the next wheel from the tray goes on.
pub var chosen_peg = first_peg

var last_run: Run? = none

// How much of the last run has been played out, from 0 to 1.
var played_out = 1.0

// The run that the dials are showing. They're at zero once the levers have moved on.
pub live shown_run: Run? = if not turn_crank.running
    and @last_run is some(run)
    and run.setting == @levers
    and @current.runs.has(run) {
  run
} else {
  none
}

// How far the crank has gone from zero, in turns.
pub live crank_turns = if @last_run is some(run) and run.setting == @levers {
  @played_out * F64(run.notches) / F64(notches_per_turn)
} else {
  0.0
}

pub fn best_stars(at: Level) -> Stars { @saved.value.stars(at) }

fn play(move: fn(edit Game)) {
  var played = copy @current
  move(edit played)
  @saved.change(it => it.keep(played))
}

pub fn go_to(next: Level) {
  if next == @level { return }
  reset_controls()
  @level = next
  @saved.change(it => it.last_level = next)
}

// A box that's still sealed is never thrown away.
pub fn deal_another() {
  if @current.is_sealed() { return }
  reset_controls()
  play(it => it = Game(it.box.level, it.serial + 1))
}

// A run that's under way is dropped, so that it isn't noted against another box.
fn reset_controls() {
  turn_crank.stop()
  @last_run = none
  @levers = Setting {}
  @chosen_peg = first_peg
}

pub fn engage(lane: Lane) { @levers = @levers.engaging(lane) }

// The levers follow the chosen peg, so that the player sees what a change there does.
pub fn choose(peg: Peg) {
  @chosen_peg = peg
  engage(peg.lane)
}

// A wheel from the tray goes on the chosen peg, and one that's in use goes back to the tray.
pub fn pick(wheel: Teeth) {
  if @current.built.peg_of(wheel) is some(holder) {
    remove(holder)
  } else {
    fit(@chosen_peg, wheel)
  }
}

pub fn fit(peg: Peg, wheel: Teeth) {
  if not peg.takes(wheel) {
    toasts.show(
      "That wheel is too large. An idler has at most {train.largest_idler} teeth.",
      kind: :warning,
    )
    return
  }

  play(it => it.fit(peg, wheel))
  follower = Peg { ..peg, role: :follower }
  choose(
    if peg.role == :driver and not @current.built.wheels.has(follower) { follower } else { peg }
  )
}

pub fn remove(peg: Peg) { play(it => it.remove(peg)) }

// If the lock finds a fault, the levers go to where it is.
pub fn try_lock() {
  play(it => it.try_lock())
  if @current.fault is some(fault) { @levers = fault.setting }
}

pub fn force_open() { play(it => it.force_open()) }

pub fn prefers_stillness() -> Bool { Window.matches_media("(prefers-reduced-motion: reduce)") }

pub action turn_crank(notches: Notches) {
  skip if running

  run = Run { setting: @levers, notches }
  @last_run = run
  @played_out = 0.0
  if not prefers_stillness() { await play_out(notches) }
  @played_out = 1.0
  play(it => it.record(run))
}

// A long run takes a little longer to watch than a short one, and each eases in and out.
fn play_out(notches: Notches) {
  milliseconds = 600.0 + 200.0 * F64(notches).ln()
  start = await Window.next_frame()
  while @played_out < 1.0 {
    part = min((await Window.next_frame() - start) / milliseconds, 1.0)
    @played_out = part * part * (3.0 - 2.0 * part)
  }
}
