// The proof that Undo takes a change back. The page calls nothing here. These are ordinary
// functions only because a lemma can't assume that a call which edits its argument returns.
import ./changes { Changes, make_move }
import ./game { BoxId, Move, Snapshot }
import ./progress { Progress }
import ./train { Peg }

// What undo.stet does for a move, and then for Undo. It does them in two events, so they're put
// together here for the claims. This returns false if the move wasn't a change.
fn make_and_undo(edit saved: Progress, edit own: Changes, id: BoxId, move: Move) -> Bool {
  spec was = old saved.game(id.level)

  // Every wheel is back on the peg where it was, or in the tray if it was there.
  claim every peg: Peg {
    saved.game(id.level).built.wheels.get(peg) == was.built.wheels.get(peg)
  }

  claim if result { saved.game(id.level).fault == was.fault }

  earlier = make_move(edit saved, id, move) else return false
  proof game.can_go_back(was, saved.game(id.level))
  before = remember_and_take(edit own, earlier, saved.game(id.level).snapshot()) else return true
  saved.play(before.id, :restore(before))
  true
}

fn remember_and_take(edit own: Changes, before: Snapshot, now: Snapshot) -> Snapshot? {
  claim if now.id == before.id { result is some(last) and identical(last, before) }

  own.remember(before)
  own.take_last(now)
}
