// The game that's being played, and the state of the case's controls.
import ./dial { Notches, notches_per_turn }
import ./game { Game }
import ./level { Lane, Setting }
import ./puzzle { Run }

pub var current = Game(:club_run, 1)
pub live box = @current.box

pub var levers = Setting {}

var last_run: Run? = none

// How much of the last run has been played out, from 0 to 1.
var progress = 1.0

// The run that the dials are showing. They're at zero once the levers have moved on.
pub live shown_run: Run? = if not turn_crank.running and @last_run?.setting == @levers {
  @last_run
} else {
  none
}

// How far the crank has gone from zero, in turns.
pub live crank_turns = if @last_run is some(run) and run.setting == @levers {
  @progress * F64(run.notches) / F64(notches_per_turn)
} else {
  0.0
}

pub fn engage(lane: Lane) { @levers = @levers.engaging(lane) }

pub action turn_crank(notches: Notches) {
  skip if running

  run = Run { setting: @levers, notches }
  @last_run = run
  @progress = 0.0
  if not Window.matches_media("(prefers-reduced-motion: reduce)") { await play_out(notches) }
  @progress = 1.0
  @current.record(run)
}

// A long run takes a little longer to watch than a short one, and each eases in and out.
fn play_out(notches: Notches) {
  milliseconds = 600.0 + 200.0 * F64(notches).ln()
  start = await Window.next_frame()
  while @progress < 1.0 {
    part = min((await Window.next_frame() - start) / milliseconds, 1.0)
    @progress = part * part * (3.0 - 2.0 * part)
  }
}
