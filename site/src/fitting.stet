// The player's changes of wheels, and where each leaves the levers and the chosen peg.
import widgets/toasts
import ./controls
import ./level { Lane }
import ./pairing { Pairing }
import ./session
import ./train { Peg, Teeth }
import ./undo

// A wheel from the tray goes on the chosen peg, and one that's in use goes back to the tray.
pub fn pick(wheel: Teeth) {
  if session.current.built.peg_of(wheel) is some(holder) {
    remove(holder)
  } else {
    fit(controls.chosen_peg, wheel)
  }
}

pub fn fit(peg: Peg, wheel: Teeth) {
  if not peg.takes(wheel) {
    toasts.show(
      "That wheel is too large. An idler has at most {train.largest_idler} teeth.",
      kind: :warning,
    )
    return
  }

  undo.change_wheels(:fit(peg, wheel))
  follower = Peg { ..peg, role: :follower }
  controls.choose(
    if peg.role == :driver and not session.current.built.wheels.has(follower) {
      follower
    } else {
      peg
    }
  )
}

pub fn remove(peg: Peg) { undo.change_wheels(:remove(peg)) }

pub fn fit_lane(lane: Lane, entry: Pairing) {
  undo.change_wheels(:fit_lane(lane, entry))
  controls.engage(lane)
}
