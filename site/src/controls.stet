// Where this tab's levers are, and which peg it has chosen. Each follows the other, and neither is
// saved.
import ./level { Lane, Setting }
import ./session
import ./train { Peg }

const first_peg = Peg { lane: :front(0), role: :driver }

pub var levers = Setting {}

// The peg that the next wheel from the tray goes on.
pub var chosen_peg = first_peg

pub fn reset() {
  @levers = Setting {}
  @chosen_peg = first_peg
}

pub fn move_levers(to: Setting) { @levers = to }

pub fn engage(lane: Lane) { @levers = @levers.engaging(lane) }

// Moving a lever also chooses a peg that's in gear, and an empty one if there is one. Otherwise the
// next wheel would replace one in a lane that the player has finished with.
pub fn shift(lane: Lane) {
  engage(lane)
  @chosen_peg = train.pegs(session.level).first_where(peg => is_waiting(peg))
    else Peg { lane, role: :driver }
}

fn is_waiting(peg: Peg) -> Bool {
  peg.role != :idler and @levers.engages(peg.lane) and not session.current.built.wheels.has(peg)
}

// The levers follow the chosen peg, so that the player sees what a change there does.
pub fn choose(peg: Peg) {
  @chosen_peg = peg
  engage(peg.lane)
}
