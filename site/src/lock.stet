// The buttons that open the case, and what the lock says about a wrong train.
import icons { Icon }
import widgets/dialog
import ./controls
import ./puzzle { Fault }
import ./session

pub view LockMessage() {
  live played = session.current
  live unfinished = unfinished_lanes()

  <p class="lock" role="status" class.fault={@played.fault is not none}>
    if @played.fault is some(fault) {
      "The lock holds. {fault_text(fault)}"
    } else if @unfinished > 0 {
      "{@unfinished.with_noun("lane", "lanes")} still to fit."
    } else if @played.wrong_tries == 0 {
      "Every lane is fitted. A wrong try costs a star."
    } else {
      "Every lane is fitted. Another try costs nothing."
    }
  </p>
}

pub view LockButtons() {
  <button class="ghost" on.click={await give_up()}>"Give up"</button>
  <button class="primary" disabled={not session.current.can_try()} on.click={try_lock()}>
    <Icon name={icons.key_round}/>"Try the lock"
  </button>
}

fn unfinished_lanes() -> Int {
  session.box.level.lanes().count(lane => not session.current.built.has_pair(lane))
}

fn fault_text(fault: Fault) -> Text {
  how = match fault.mistake {
    :stands_still => "stands still"
    :wrong_way => "turns the wrong way"
    :too_fast => "turns too fast"
    :too_slow => "turns too slowly"
  }

  "At {fault.setting.label()}, your {fault.dial.name} dial {how}."
}

// If the lock finds a fault, the levers go to where it is.
fn try_lock() {
  session.try_lock()
  if session.current.fault is some(fault) { controls.move_levers(fault.setting) }
}

fn give_up() {
  id = session.box_id
  detail = "You'll see the builder's wheels, and this box will earn no stars."
  if await dialog.confirm(
    "Force the case open?",
    detail,
    accept: "Force it open",
    decline: "Keep trying",
    is_destructive: true,
  ) {
    session.force_open(id)
  }
}
