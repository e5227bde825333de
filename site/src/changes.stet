// The changes of wheels that one tab has made, which Undo takes back from the last to the first.
import extra/undo { History }
import ./game { BoxId, Move, Snapshot }
import ./progress { Progress }

// For each box, how its bench stood just before each change.
pub type Changes { boxes: Map<BoxId, History<Snapshot>> = Map() }

pub fn Changes.new() -> Changes { Changes {} }

// Makes a move. If it's a change, this returns how the bench stood just before it.
pub fn make(edit saved: Progress, id: BoxId, move: Move) -> Snapshot? {
  before = saved.game(id.level).snapshot()
  saved.play(id, move)
  if saved.game(id.level).built == before.built { none } else { before }
}

pub fn Changes.remember(edit self, before: Snapshot) {
  // Undo goes all the way back, however many changes there have been.
  @boxes.get_or_insert(before.id, History<Snapshot>.new(max_steps: Size.largest())).record(before)
}

pub fn Changes.can_undo(self, id: BoxId) -> Bool { @boxes.get(id)?.can_undo() else false }

// Forgets the last change to a box, and returns how its bench stood just before.
pub fn Changes.take_last(edit self, now: Snapshot) -> Snapshot? {
  var bench = now
  if edit @boxes.get(now.id) is some(history) and history.undo(edit bench) { bench } else { none }
}

// Forgets the boxes that this one has replaced.
pub fn Changes.move_on_to(edit self, id: BoxId) {
  @boxes.retain((other, _) => other.level != id.level or other == id)
}
