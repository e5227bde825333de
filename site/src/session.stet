// The save, and which of its games this tab is playing. Every move goes through here.
import storage
import ./changes
import ./evidence { Evidence }
import ./game { BoxId, Move, Snapshot, Stars }
import ./level { Lane, Level }
import ./progress { Progress }
import ./puzzle { Run }

live saved = storage.slot("gearbox", Progress(), from_text: Progress.read)

// Tabs share their games, but each has its own level.
pub var level = @saved.value.last_level

pub live current = @saved.value.game(@level)
pub live seen = Evidence.of(@current)
pub live box = @current.box
pub live box_id = @current.box_id()
pub live box_title = "{@box.level.title} · No. {@current.serial}"

pub fn best_stars(at: Level) -> Stars { @saved.value.stars(at) }

// A move is made on the newest save, which this tab may not have heard of yet. One that takes time
// has to name the box that it began on.
fn play(id: BoxId, move: Move) { @saved.change(it => it.play(id, move)) }

// Returns how the bench stood before, unless no wheel moved. That's from the newest save too, and
// not from what this tab last showed.
pub fn change_wheels(move: Move) -> Snapshot? {
  id = @box_id
  @saved.change(it => changes.make_move(edit it, id, move))
}

pub fn restore(before: Snapshot) { play(before.id, :restore(before)) }

pub fn visit(next: Level) {
  @level = next
  @saved.change(it => it.visit(next))
}

pub fn deal_another() {
  id = @box_id
  @saved.change(it => it.deal_after(id))
}

pub fn open_shortlist(lane: Lane) { play(@box_id, :open_shortlist(lane)) }

pub fn try_lock() { play(@box_id, :try_lock) }

pub fn force_open(id: BoxId) { play(id, :force_open) }

pub fn record(id: BoxId, run: Run) { play(id, :record(run)) }
