// The crank's motion, whether it's turned by the button or wound by hand.
import ./dial { Notches, most_turns, notches_per_turn }
import ./game { BoxId }
import ./level { Setting }
import ./puzzle { Run }
import ./session

// The pointer that's holding the crank, how far round it is, and the box and gear that it began in.
// Any other pointer is ignored.
data Grip { pointer: Int, angle: F64, box: BoxId, setting: Setting }

type Motion = resting | turning(turns: F64, goal: Notches) | winding(turns: F64, grip: Grip)

var motion = Motion.resting

pub live is_moving = @motion != :resting

// The run that the dials are showing, if they aren't at zero or covered.
pub live shown_run: Run? = if @is_moving { none } else { session.last_run }

// How far the crank has gone from zero.
pub live turns = match @motion {
  :turning(so_far, _) | :winding(so_far, _) => so_far
  :resting => F64(@shown_notches) / F64(notches_per_turn)
}

// The amount of the run that's under way, or else of the one that the dials show.
pub live shown_notches: Int = match @motion {
  :turning(_, goal) => goal
  :winding(so_far, _) => (so_far * F64(notches_per_turn)).round().to_int_clamped()
  :resting => @shown_run?.notches else 0
}

pub action turn(notches: Notches) {
  skip if running

  if @is_moving { return }
  id = session.box_id
  run = Run { setting: session.levers, notches }
  if not prefers_stillness() { await play_out(notches) }
  @motion = :resting
  session.record(id, run)
}

pub fn prefers_stillness() -> Bool { Window.matches_media("(prefers-reduced-motion: reduce)") }

// A long run takes a little longer to watch than a short one, and each eases in and out.
fn play_out(notches: Notches) {
  milliseconds = 600.0 + 200.0 * F64(notches).ln()
  @motion = :turning(0.0, notches)
  start = await Window.next_frame()
  loop {
    part = (await Window.next_frame() - start) / milliseconds
    if part >= 1.0 { return }
    eased = part * part * (3.0 - 2.0 * part)
    @motion = :turning(eased * F64(notches) / F64(notches_per_turn), notches)
  }
}

pub fn grab(pointer: Int, angle: F64) {
  if @is_moving { return }
  @motion = :winding(0.0, Grip { pointer, angle, box: session.box_id, setting: session.levers })
}

fn grip_of(pointer: Int) -> Grip? {
  if @motion is :winding(_, grip) and grip.pointer == pointer { grip } else { none }
}

// The crank follows the shorter way round. It can be wound back toward zero, but not past it.
pub fn wind(pointer: Int, angle: F64) {
  grip = grip_of(pointer) else return
  by = (angle - grip.angle + 0.5).floor_mod(1.0) - 0.5
  @motion = :winding((@turns + by).clamp(0.0, F64(most_turns)), Grip { ..grip, angle })
}

// Lets go of the crank, which makes a run unless it's still at zero.
pub fn release(pointer: Int) -> Notches? {
  grip = try grip_of(pointer)
  wound = @shown_notches
  @motion = :resting
  notches = try Notches.of(wound)
  session.record(grip.box, Run { setting: grip.setting, notches })
  notches
}

// Lets go of the crank without making a run.
pub fn slip(pointer: Int) {
  if grip_of(pointer) is not none { @motion = :resting }
}

// Drops any run that's under way, so that it isn't noted against another box.
pub fn halt() {
  turn.stop()
  @motion = :resting
}
