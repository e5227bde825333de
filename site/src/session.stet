// The game that's being played, and the state of the case's controls.
import storage
import widgets/toasts
import ./changes { Changes }
import ./crank
import ./evidence { Evidence }
import ./game { BoxId, Move, Stars }
import ./level { Lane, Level, Setting }
import ./pairing { Pairing }
import ./progress { Progress }
import ./puzzle { Run }
import ./train { Peg, Teeth }

const first_peg = Peg { lane: :front(0), role: :driver }

live saved = storage.slot("gearbox", Progress(), from_text: Progress.read)

// Tabs share their games, but each has its own level.
pub var level = @saved.value.last_level

pub live current = @saved.value.game(@level)
pub live seen = Evidence.of(@current)
pub live box = @current.box
pub live box_id = @current.box_id()
pub live box_title = "{@box.level.title} · No. {@current.serial}"

pub var levers = Setting {}

// The peg that the next wheel from the tray goes on.
pub var chosen_peg = first_peg

// These aren't saved, so each tab has its own.
var own_changes = Changes()
pub live can_undo = @own_changes.can_undo(@box_id)

var latest: Run? = none

// The run that was made last, for as long as the levers are where they were.
pub live last_run: Run? = if @latest is some(run)
    and run.setting == @levers
    and @current.runs.has(run) {
  run
} else {
  none
}

pub fn best_stars(at: Level) -> Stars { @saved.value.stars(at) }

// A move is made on the newest save, which this tab may not have heard of yet. One that takes time
// has to name the box that it began on.
fn play(id: BoxId, move: Move) { @saved.change(it => it.play(id, move)) }

// Undo goes back to how the bench stood in that newest save, and not to what this tab last showed.
fn change_wheels(move: Move) {
  id = @box_id
  if @saved.change(it => changes.make(edit it, id, move)) is some(before) {
    @own_changes.remember(before)
  }
}

// Another tab may deal the next box at any moment.
task follow_box {
  restart on @box_id

  @own_changes.move_on_to(@box_id)
  reset_controls()
}

pub fn go_to(next: Level) {
  if next == @level { return }
  reset_controls()
  @level = next
  @saved.change(it => it.visit(next))
}

pub fn deal_another() {
  id = @box_id
  @saved.change(it => it.deal_after(id))
}

fn reset_controls() {
  crank.halt()
  @latest = none
  @levers = Setting {}
  @chosen_peg = first_peg
}

// Moving a lever also chooses a peg that's in gear, and an empty one if there is one. Otherwise the
// next wheel would replace one in a lane that the player has finished with.
pub fn shift(lane: Lane) {
  @levers = @levers.engaging(lane)
  @chosen_peg = train.pegs(@level).first_where(peg => is_waiting(peg))
    else Peg { lane, role: :driver }
}

fn is_waiting(peg: Peg) -> Bool {
  peg.role != :idler and @levers.engages(peg.lane) and not @current.built.wheels.has(peg)
}

// The levers follow the chosen peg, so that the player sees what a change there does.
pub fn choose(peg: Peg) {
  @chosen_peg = peg
  @levers = @levers.engaging(peg.lane)
}

// A wheel from the tray goes on the chosen peg, and one that's in use goes back to the tray.
pub fn pick(wheel: Teeth) {
  if @current.built.peg_of(wheel) is some(holder) {
    remove(holder)
  } else {
    fit(@chosen_peg, wheel)
  }
}

pub fn fit(peg: Peg, wheel: Teeth) {
  if not peg.takes(wheel) {
    toasts.show(
      "That wheel is too large. An idler has at most {train.largest_idler} teeth.",
      kind: :warning,
    )
    return
  }

  change_wheels(:fit(peg, wheel))
  follower = Peg { ..peg, role: :follower }
  choose(
    if peg.role == :driver and not @current.built.wheels.has(follower) { follower } else { peg }
  )
}

pub fn remove(peg: Peg) { change_wheels(:remove(peg)) }

pub fn open_shortlist(lane: Lane) { play(@box_id, :open_shortlist(lane)) }

pub fn fit_lane(lane: Lane, entry: Pairing) {
  change_wheels(:fit_lane(lane, entry))
  @levers = @levers.engaging(lane)
}

pub fn undo() {
  before = @own_changes.take_last(@current.snapshot()) else return
  play(before.id, :restore(before))
}

// If the lock finds a fault, the levers go to where it is.
pub fn try_lock() {
  play(@box_id, :try_lock)
  if @current.fault is some(fault) { @levers = fault.setting }
}

pub fn force_open(id: BoxId) { play(id, :force_open) }

pub fn record(id: BoxId, run: Run) {
  @latest = run
  play(id, :record(run))
}
