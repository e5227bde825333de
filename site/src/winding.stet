// How far a hand has wound the crank, and whether letting go makes a run.
import ./dial { Notches, most_turns, notches_per_turn }
import ./geometry { Point }

// A finger that swipes to scroll goes up to half a turn round the hub, and mustn't spend a run.
pub const least_by_finger = 7

// This near the hub, in pixels, the slightest wobble of a finger would go right round it.
const hub_radius = 6.0

// A pen counts as a finger, since it scrolls a page in the same way.
pub type Hand = mouse | finger

// The hand's place is in pixels from the crank's hub.
pub type Winding { hand: Hand, place: Point, pub readonly turns: F64 = 0.0 }

pub fn Winding.new(hand: Hand, place: Point) -> Winding {
  claim result.hand == hand

  Winding { hand, place }
}

// The crank follows the shorter way round. It can be wound back toward zero, but not past it.
pub fn Winding.follow(edit self, to: Point) {
  claim @hand == old @hand

  by = (to.angle() - @place.angle() + 0.5).floor_mod(1.0) - 0.5
  is_finger_at_hub = @hand == :finger and min(@place.length(), to.length()) < hub_radius
  if not is_finger_at_hub { @turns = (@turns + by).clamp(0.0, F64(most_turns)) }
  @place = to
}

// The nearest notch, which is what the crank's caption gives.
pub fn Winding.notches(self) -> Int { (@turns * F64(notches_per_turn)).round().to_int_clamped() }

// The amount of the run that letting go now would make, if it would make one.
pub fn Winding.amount(self) -> Notches? {
  spec least = if @hand == :mouse { 1 } else { 7 }
  claim (result is not none) == (least <= @notches() <= 1200)
  claim if result is some(notches) { notches == @notches() }

  if @hand == :finger and @notches() < least_by_finger { return none }
  Notches.of(@notches())
}
