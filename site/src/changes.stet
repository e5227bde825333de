// The changes of wheels that one tab has made, which Undo takes back from the last to the first.
import extra/undo { History }
import ./game { BoxId, Move, Snapshot }
import ./progress { Progress }
import ./train { Peg }

// For each box, how its bench stood just before each change.
pub type Changes { boxes: Map<BoxId, History<Snapshot>> = Map() }
  // Undo goes all the way back, however many changes there have been.
  claim every _, history in @boxes { history.max_steps == Size.largest() }

pub fn Changes.new() -> Changes { Changes {} }

// Makes a move. If it's a change, this returns how the bench stood just before it.
pub fn make(edit saved: Progress, id: BoxId, move: Move) -> Snapshot? {
  spec was = old saved.game(id.level)
  claim identical(saved, after(old saved, id, move))
  claim (result is none) == every peg: Peg {
    saved.game(id.level).built.wheels.get(peg) == was.built.wheels.get(peg)
  }

  claim if result is some(earlier) { earlier.id == id and identical(earlier, was.snapshot()) }

  before = saved.game(id.level).snapshot()
  saved.play(id, move)
  if saved.game(id.level).built == before.built { none } else { before }
}

pub fn Changes.remember(edit self, before: Snapshot) {
  claim @can_undo(before.id)

  @boxes.get_or_insert(before.id, History<Snapshot>.new(max_steps: Size.largest())).record(before)
}

pub fn Changes.can_undo(self, id: BoxId) -> Bool { @boxes.get(id)?.can_undo() else false }

// Forgets the last change to a box, and returns how its bench stood just before.
pub fn Changes.take_last(edit self, now: Snapshot) -> Snapshot? {
  var bench = now
  if edit @boxes.get(now.id) is some(history) and history.undo(edit bench) { bench } else { none }
}

// Forgets the boxes that this one has replaced.
pub fn Changes.move_on_to(edit self, id: BoxId) {
  @boxes.retain((other, _) => other.level != id.level or other == id)
}

spec fn after(saved: Progress, id: BoxId, move: Move) -> Progress {
  var played = saved
  played.play(id, move)
  played
}

// What the page does for a move, and then for Undo. It does them in two events, so they're put
// together here for the claims. This returns false if the move wasn't a change.
fn make_and_undo(edit saved: Progress, edit own: Changes, id: BoxId, move: Move) -> Bool {
  spec was = old saved.game(id.level)

  // Every wheel is back on the peg where it was, or in the tray if it was there.
  claim every peg: Peg {
    saved.game(id.level).built.wheels.get(peg) == was.built.wheels.get(peg)
  }

  claim if result { saved.game(id.level).fault == was.fault }

  earlier = make(edit saved, id, move) else return false
  proof game.can_go_back(was, saved.game(id.level))
  before = own.remember_and_take(earlier, saved.game(id.level).snapshot()) else return true
  saved.play(before.id, :restore(before))
  true
}

fn Changes.remember_and_take(edit self, before: Snapshot, now: Snapshot) -> Snapshot? {
  claim if now.id == before.id { result is some(last) and identical(last, before) }

  @remember(before)
  @take_last(now)
}
