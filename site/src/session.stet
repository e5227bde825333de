// The game that's being played, and the state of the case's controls.
import ./dial { Notches, notches_per_turn }
import ./game { Game }
import ./level { Lane, Setting }
import ./puzzle { Run }
import ./train { Peg, Teeth }

pub var current = Game(:club_run, 1)
pub live box = @current.box
pub live box_title = "{@box.level.title} · No. {@current.serial}"

pub var levers = Setting {}

// The peg that the next wheel from the tray goes on.
pub var chosen_peg = Peg { lane: :front(0), role: :driver }

var last_run: Run? = none

// How much of the last run has been played out, from 0 to 1.
var progress = 1.0

// The run that the dials are showing. They're at zero once the levers have moved on.
pub live shown_run: Run? = if not turn_crank.running and @last_run?.setting == @levers {
  @last_run
} else {
  none
}

// How far the crank has gone from zero, in turns.
pub live crank_turns = if @last_run is some(run) and run.setting == @levers {
  @progress * F64(run.notches) / F64(notches_per_turn)
} else {
  0.0
}

pub fn engage(lane: Lane) { @levers = @levers.engaging(lane) }

// The levers follow the chosen peg, so that the player sees what a change there does.
pub fn choose(peg: Peg) {
  @chosen_peg = peg
  engage(peg.lane)
}

// A wheel from the tray goes on the chosen peg, and one that's in use goes back to the tray.
pub fn pick(wheel: Teeth) {
  if @current.built.peg_of(wheel) is some(holder) {
    remove(holder)
  } else {
    fit(@chosen_peg, wheel)
  }
}

pub fn fit(peg: Peg, wheel: Teeth) {
  @current.fit(peg, wheel)
  follower = Peg { ..peg, role: :follower }
  choose(
    if peg.role == :driver and not @current.built.wheels.has(follower) { follower } else { peg }
  )
}

pub fn remove(peg: Peg) { @current.remove(peg) }

// If the lock finds a fault, the levers go to where it is.
pub fn try_lock() {
  @current.try_lock()
  if @current.fault is some(fault) { @levers = fault.setting }
}

pub fn force_open() { @current.force_open() }

pub fn prefers_stillness() -> Bool { Window.matches_media("(prefers-reduced-motion: reduce)") }

pub action turn_crank(notches: Notches) {
  skip if running

  run = Run { setting: @levers, notches }
  @last_run = run
  @progress = 0.0
  if not prefers_stillness() { await play_out(notches) }
  @progress = 1.0
  @current.record(run)
}

// A long run takes a little longer to watch than a short one, and each eases in and out.
fn play_out(notches: Notches) {
  milliseconds = 600.0 + 200.0 * F64(notches).ln()
  start = await Window.next_frame()
  while @progress < 1.0 {
    part = min((await Window.next_frame() - start) / milliseconds, 1.0)
    @progress = part * part * (3.0 - 2.0 * part)
  }
}
