// The line of advice above the case. It coaches the first level step by step, and introduces the
// others.
import ./deduction { Band, clues, possible, settling_turn }
import ./game { Game }
import ./level { Dial, Lane, Setting }

pub fn advice(played: Game, setting: Setting) -> Text {
  match played.box.level {
    :club_run => next_step(played, setting)
    :hill_climb => "Some lanes now hide an idler, a small wheel between the two that makes their ratio positive. Its size doesn't matter."
    :time_trial => "There's a third front lane, and the wheels come in any size. Build up from small turns to long ones to tell close ratios apart."
    :classic => "A final drive is always in gear, and has no dial before it. Any wheels will do, so long as each rear lane × final comes out right."
    :grand_tour => "This is the builder's masterpiece: nine gears, a final drive, and only twelve marks on a dial."
  }
}

fn next_step(played: Game, setting: Setting) -> Text {
  if played.runs.is_empty() {
    return "An eccentric builder sealed this bicycle's gears in a case. Turn the crank, read the dials, and build a train that matches."
  }

  if clues(played, setting, :road).is_empty() {
    return "There are no readings at {setting.label()} yet. Try 1/12 of a turn, and then a longer one."
  }

  if Dial.all.first_where(which => bands(played, setting, which).size > 1) is some(unclear) {
    turn = settling_turn(clues(played, setting, unclear))
    return "The dials don't count full turns, so several ratios fit. A {turn} will show which is right."
  }

  if bands(played, setting, :middle).any(band => band.width() > 0.1) {
    return "A small turn is hard to read closely. Try a whole turn or two, to narrow the gold band on the chart."
  }

  fitting_step(played, setting)
}

fn fitting_step(played: Game, setting: Setting) -> Text {
  (front, rear) = (Lane.front(setting.front), Lane.rear(setting.rear))
  if not fits(played, setting, :middle) {
    "Fit lane {front.label()} to match the middle dial. Its ratio is driver ÷ follower, and is negative since the wheels turn opposite ways."
  } else if not fits(played, setting, :road) {
    "The road dial turns at lane {front.label()} × lane {rear.label()}. Choose a peg in lane {rear.label()}, and fit the ratio that the chart asks for."
  } else if not played.built.is_complete(played.box.level) or has_unmeasured_lane(played) {
    "Your train fits at {setting.label()}. Move both levers, to measure the other two lanes at once."
  } else if played.fault is some(fault) {
    "Your train fits here, but the lock holds. Look again at {fault.setting.label()}, where a longer turn may show why."
  } else {
    "Your train fits these readings. If the whole notebook agrees, try the lock."
  }
}

fn has_unmeasured_lane(played: Game) -> Bool {
  played.box.level.lanes().any(lane => not played.runs.any(run => run.setting.engages(lane)))
}

fn bands(played: Game, setting: Setting, which: Dial) -> List<Band> {
  possible(clues(played, setting, which))
}

fn fits(played: Game, setting: Setting, which: Dial) -> Bool {
  played.built.ratio(played.box.level, setting, which) is some(ratio)
    and bands(played, setting, which).any(band => band.holds(ratio))
}
