// The changes of wheels that one tab has made, which Undo takes back from the last to the first.
import extra/undo { History }
import ./game { BoxId, Move, Snapshot }
import ./progress { Progress }
import ./train { Peg }

// For each box, how its bench stood just before each change.
pub type Changes { boxes: Map<BoxId, History<Snapshot>> = Map() }
  // Undo goes all the way back, however many changes there have been.
  claim every _, history in @boxes { history.max_steps == Size.largest() }

pub fn Changes.new() -> Changes { Changes {} }

// If the move is a change, this returns how the bench stood just before it.
pub fn make_move(edit saved: Progress, id: BoxId, move: Move) -> Snapshot? {
  spec was = old saved.game(id.level)
  claim identical(saved, after(old saved, id, move))
  claim (result is none) == every peg: Peg {
    saved.game(id.level).built.wheels.get(peg) == was.built.wheels.get(peg)
  }

  claim if result is some(earlier) { earlier.id == id and identical(earlier, was.snapshot()) }

  before = saved.game(id.level).snapshot()
  saved.play(id, move)
  if saved.game(id.level).built == before.built { none } else { before }
}

spec fn after(saved: Progress, id: BoxId, move: Move) -> Progress {
  var played = saved
  played.play(id, move)
  played
}

pub fn Changes.remember(edit self, before: Snapshot) {
  claim @can_undo(before.id)

  @boxes.get_or_insert(before.id, History<Snapshot>.new(max_steps: Size.largest())).record(before)
}

pub fn Changes.can_undo(self, id: BoxId) -> Bool { @boxes.get(id)?.can_undo() else false }

// Forgets the last change to a box, and returns how its bench stood just before. Only the box's id
// in `now` affects that. A History undoes by exchanging its last step for the present value, which
// it keeps for a redo, so it needs a whole snapshot even though the page has no redo.
pub fn Changes.take_last(edit self, now: Snapshot) -> Snapshot? {
  var bench = now
  if edit @boxes.get(now.id) is some(history) and history.undo(edit bench) { bench } else { none }
}

// Forgets the boxes that this one has replaced.
pub fn Changes.move_on_to(edit self, id: BoxId) {
  @boxes.retain((other, _) => other.level != id.level or other == id)
}
