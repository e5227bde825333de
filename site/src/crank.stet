// The crank's motion, whether it's turned by the button or wound by hand.
import widgets/toasts
import ./dial { Notches, notches_per_turn }
import ./game { BoxId }
import ./geometry { Point }
import ./level { Setting }
import ./puzzle { Run }
import ./session
import ./winding { Hand, Winding }

// The pointer that's holding the crank, how far it has wound, and the box and gear that it began
// in. Any other pointer is ignored.
data Grip { pointer: Int, winding: Winding, box: BoxId, setting: Setting }

type Motion = resting | turning(turns: F64, goal: Notches) | held(Grip)

var motion = Motion.resting

pub live is_moving = @motion != :resting

// The run that the dials are showing, if they aren't at zero or covered.
pub live shown_run: Run? = if @is_moving { none } else { session.last_run }

// How far the crank has gone from zero.
pub live turns = match @motion {
  :turning(so_far, _) => so_far
  :held(grip) => grip.winding.turns
  :resting => F64(@shown_notches) / F64(notches_per_turn)
}

// The amount of the run that's under way, or else of the one that the dials show.
pub live shown_notches: Int = match @motion {
  :turning(_, goal) => goal
  :held(grip) => grip.winding.notches()
  :resting => @shown_run?.notches else 0
}

pub action turn(notches: Notches) {
  skip if running

  if @is_moving { return }
  id = session.box_id
  run = Run { setting: session.levers, notches }
  if not prefers_stillness() { await play_out(notches) }
  @motion = :resting
  session.record(id, run)
}

pub fn prefers_stillness() -> Bool { Window.matches_media("(prefers-reduced-motion: reduce)") }

// A long run takes a little longer to watch than a short one, and each eases in and out.
fn play_out(notches: Notches) {
  milliseconds = 600.0 + 200.0 * F64(notches).ln()
  @motion = :turning(0.0, notches)
  start = await Window.next_frame()
  loop {
    part = (await Window.next_frame() - start) / milliseconds
    if part >= 1.0 { return }
    eased = part * part * (3.0 - 2.0 * part)
    @motion = :turning(eased * F64(notches) / F64(notches_per_turn), notches)
  }
}

pub fn grab(pointer: Int, hand: Hand, place: Point) {
  claim before Winding.new(holder, _) { holder == hand }

  if @is_moving { return }
  winding = Winding(hand, place)
  @motion = :held(Grip { pointer, winding, box: session.box_id, setting: session.levers })
}

fn grip_of(pointer: Int) -> Grip? {
  if @motion is :held(grip) and grip.pointer == pointer { grip } else { none }
}

pub fn wind(pointer: Int, place: Point) {
  var grip = grip_of(pointer) else return
  grip.winding.follow(place)
  @motion = :held(grip)
}

// Lets go of the crank, which makes a run if it has been wound far enough.
pub fn release(pointer: Int) -> Notches? {
  grip = try grip_of(pointer)
  @motion = :resting
  notches = grip.winding.amount() else {
    if grip.winding.notches() > 0 { point_to_button() }
    return none
  }

  session.record(grip.box, Run { setting: grip.setting, notches })
  notches
}

// Each message replaces the last, since a pile of them would cover the button.
action point_to_button() {
  restart if running

  _ = await toasts.show_with_button("Use the button for small turns.", "OK", duration: 5s)
}

// Lets go of the crank without making a run.
pub fn slip(pointer: Int) {
  if grip_of(pointer) is not none { @motion = :resting }
}

// Drops any run that's under way, so that it isn't noted against another box.
pub fn halt() {
  turn.stop()
  @motion = :resting
}
