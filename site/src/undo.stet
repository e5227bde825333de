// This tab's changes of wheels, and the button that takes them back.
import icons { Icon }
import ./changes { Changes }
import ./game { Move }
import ./session

// These aren't saved, so each tab has its own.
var own_changes = Changes()

// Makes a move about wheels, and remembers it if it's a change.
pub fn change_wheels(move: Move) {
  if session.change_wheels(move) is some(before) { @own_changes.remember(before) }
}

fn take_back() {
  if @own_changes.take_last(session.current.snapshot()) is some(before) { session.restore(before) }
}

// Another tab may deal the next box at any moment.
task forget_old_boxes {
  restart on session.box_id

  @own_changes.move_on_to(session.box_id)
}

pub view UndoButton() {
  <button class="ghost" disabled={not @own_changes.can_undo(session.box_id)} on.click={take_back()}>
    <Icon name={icons.undo_2}/>"Undo"
  </button>
}
