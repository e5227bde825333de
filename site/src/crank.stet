// The crank's motion, whether it's turned by the button or wound by hand, and the run that it last
// made.
import widgets/toasts
import ./controls
import ./dial { Notches, notches_per_turn }
import ./game { BoxId }
import ./geometry { Point }
import ./level { Setting }
import ./puzzle { Run }
import ./screen
import ./session
import ./winding { Hand, Winding }

// The pointer that's holding the crank, how far it has wound, and the box and gear that it began
// in. Any other pointer is ignored.
data Grip { pointer: Int, winding: Winding, box: BoxId, setting: Setting }

type Motion = resting | turning(turns: F64, goal: Notches) | held(Grip)

var motion = Motion.resting
var last_run: Run? = none

pub live is_moving = @motion != :resting

// The dials show the last run while the crank rests, if it's in the notebook and the levers are
// where they were for it.
pub live shown_run: Run? = if not @is_moving
    and @last_run is some(run)
    and run.setting == controls.levers
    and session.current.runs.has(run) {
  run
} else {
  none
}

// How far the crank has gone from zero.
pub live turns = match @motion {
  :turning(so_far, _) => so_far
  :held(grip) => grip.winding.turns
  :resting => F64(@shown_notches) / F64(notches_per_turn)
}

// The amount of the run that's under way, or else of the one that the dials show.
pub live shown_notches: Int = match @motion {
  :turning(_, goal) => goal
  :held(grip) => grip.winding.notches()
  :resting => @shown_run?.notches else 0
}

// The button still takes presses while it looks disabled, and so does Enter in the amount's field.
// `skip` ignores those during its own run, but doesn't know of a hand that's holding the crank.
pub action turn(notches: Notches) {
  skip if running

  if @motion is :held(_) { return }
  id = session.box_id
  run = Run { setting: controls.levers, notches }
  if not screen.prefers_stillness() { await play_out(notches) }
  @motion = :resting
  note(id, run)
}

fn note(id: BoxId, run: Run) {
  @last_run = run
  session.record(id, run)
}

// A long run takes a little longer to watch than a short one, and each eases in and out.
fn play_out(notches: Notches) {
  milliseconds = 600.0 + 200.0 * F64(notches).ln()
  @motion = :turning(0.0, notches)
  start = await Window.next_frame()
  loop {
    part = (await Window.next_frame() - start) / milliseconds
    if part >= 1.0 { return }
    eased = part * part * (3.0 - 2.0 * part)
    @motion = :turning(eased * F64(notches) / F64(notches_per_turn), notches)
  }
}

pub fn grab(pointer: Int, hand: Hand, place: Point) {
  claim before Winding.new(holder, _) { holder == hand }

  if @is_moving { return }
  winding = Winding(hand, place)
  @motion = :held(Grip { pointer, winding, box: session.box_id, setting: controls.levers })
}

fn grip_of(pointer: Int) -> Grip? {
  if @motion is :held(grip) and grip.pointer == pointer { grip } else { none }
}

pub fn wind(pointer: Int, place: Point) {
  var grip = grip_of(pointer) else return
  grip.winding.follow(place)
  @motion = :held(grip)
}

// Lets go of the crank, which makes a run if it has been wound far enough.
pub fn release(pointer: Int) -> Notches? {
  grip = try grip_of(pointer)
  @motion = :resting
  notches = grip.winding.amount() else {
    if grip.winding.notches() > 0 { point_to_button() }
    return none
  }

  note(grip.box, Run { setting: grip.setting, notches })
  notches
}

// Each message replaces the last, since a pile of them would cover the button.
action point_to_button() {
  restart if running

  _ = await toasts.show_with_button("Use the button for small turns.", "OK", duration: 5s)
}

// Lets go of the crank without making a run.
pub fn slip(pointer: Int) {
  if grip_of(pointer) is not none { @motion = :resting }
}

// Zeroes the dials, and drops any run that's under way, so that it isn't noted against another box.
pub fn reset() {
  turn.stop()
  @motion = :resting
  @last_run = none
}
