// The line of advice above the case. It coaches the first level step by step, and introduces the
// others.
import ./deduction { Band, clues, possible, settling_turn }
import ./dial { amount_text }
import ./evidence { Evidence }
import ./game { Game }
import ./level { Dial, Lane, Setting }
import ./puzzle { Run }
import ./rival { agrees_with, find_rival, fits_notebook, is_rival, read_differently, telling_run }
import ./train { Train }

pub fn advice(played: Game, setting: Setting) -> Text {
  match played.box.level {
    :club_run => next_step(played, setting).words(played, setting)
    :hill_climb => "Some lanes now hide an idler, a small wheel between the two that makes their ratio positive. Its size doesn't matter."
    :time_trial => "There's a third front lane, and the wheels come in any size. Build up from small turns to long ones to tell close ratios apart."
    :classic => "A final drive is always in gear, and has no dial before it. Any wheels will do, so long as each rear lane × final comes out right."
    :grand_tour => "This is the builder's masterpiece: nine gears, a final drive, and only twelve marks on a dial."
  }
}

// The coach knows only the tray, the notebook, the player's train and what the lock has said.
pub proof fn alike_games_get_the_same_advice(a: Game, b: Game, setting: Setting) {
  require a.box.level == b.box.level and a.box.tray == b.box.tray and a.runs == b.runs
  require every run in a.runs {
    every which: Dial { a.box.reading(run, which) == b.box.reading(run, which) }
  }

  require identical(a.built, b.built) and a.fault == b.fault
  claim if advice(a, setting) returns ours {
    if advice(b, setting) returns theirs { ours == theirs }
  }

  prove identical(Evidence.of(a), Evidence.of(b))
  prove clues(a, setting, :middle) == clues(b, setting, :middle)
  prove clues(a, setting, :road) == clues(b, setting, :road)
  prove if step_at(a, setting) returns ours {
    if step_at(b, setting) returns theirs { ours == theirs }
  }

  prove if a.box.level == :club_run and a.built.is_complete(:club_run) {
    if last_step(a) returns ours {
      if last_step(b) returns theirs { ours == theirs }
    }
  }

  prove if a.box.level == :club_run {
    if next_step(a, setting) returns ours {
      if next_step(b, setting) returns theirs { ours == theirs }
    }
  }
}

type Step =
  | begin
  | measure_here
  | settle(Dial)
  | measure_closely
  | fit_front
  | fit_rear
  | measure_others
  | measure_last(Lane)
  | fit_other(Lane, Setting)
  | heed_lock(Setting)
  | recheck(Run)
  | tell_apart(Run)
  | try_lock

spec fn is_certain(played: Game) -> Bool {
  fits_notebook(played, played.built) and every other: Train { not is_rival(played, other) }
}

spec fn has_no_runs(played: Game, lane: Lane) -> Bool {
  played.box.level.has_lane(lane) and every run in played.runs { not run.setting.engages(lane) }
}

// What the coach says about the notebook and the train is so.
spec fn Step.is_true_of(self, played: Game) -> Bool {
  match self {
    :measure_others => any lane: Lane {
      any other: Lane {
        lane != other and has_no_runs(played, lane) and has_no_runs(played, other)
      }
    }
    :measure_last(last) => every lane: Lane { has_no_runs(played, lane) == (lane == last) }
    :fit_other(lane, measured_at) => played.box.level.has_lane(lane)
      and not played.built.has_pair(lane)
      and measured_at.engages(lane)
      and played.runs.any(run => run.setting == measured_at)
    :recheck(run) => any at in 0..played.runs.size {
      played.runs[at] == run
        and not agrees_with(played, played.built, run)
        and every earlier in played.runs[..at] { agrees_with(played, played.built, earlier) }
    }
    :tell_apart(run) => fits_notebook(played, played.built)
      and played.box.level.allows(run.setting)
      and any other: Train {
        is_rival(played, other) and read_differently(played, other, run)
      }
    else => true
  }
}

fn next_step(played: Game, setting: Setting) -> Step {
  require played.box.level == :club_run
  claim (result == :try_lock) == is_certain(played)
  claim result.is_true_of(played)

  // If the coach says to try the lock, the lock opens.
  claim if result == :try_lock {
    played.built.is_complete(played.box.level) and played.box.is_matched_by(played.built)
  }

  proof rival.no_rival_means_a_match(played)
  if played.box.level.lanes().first_where(lane => not played.built.has_pair(lane)) is some(lane) {
    return step_at(played, setting) else :fit_other(lane, first_run_of(played, lane).setting)
  }

  last = last_step(played)
  if last == :try_lock { last } else { step_at(played, setting) else last }
}

// The steps that come first. There's none once every lane has been measured, the train fits any
// runs here, and the lock has no complaint.
fn step_at(played: Game, setting: Setting) -> Step? {
  claim match result {
    some(step) => step != :try_lock and step.is_true_of(played)
    none => every lane: Lane { not has_no_runs(played, lane) }
  }

  if played.runs.is_empty() { return :begin }
  unmeasured = unmeasured_lanes(played)
  complaint = played.fault.map(fault => Step.heed_lock(fault.setting))
  if not has_runs_at(played, setting) {
    return if unmeasured.is_empty() { complaint } else { :measure_here }
  }

  if Dial.all.first_where(which => bands(played, setting, which).size > 1) is some(unclear) {
    return :settle(unclear)
  }

  if bands(played, setting, :middle).any(band => band.width() > 0.1) { return :measure_closely }
  if not fits(played, setting, :middle) { return :fit_front }
  if not fits(played, setting, :road) { return :fit_rear }
  prove if unmeasured[..] is [one, other, ..] {
    one != other and has_no_runs(played, one) and has_no_runs(played, other)
  }

  match unmeasured[..] {
    [] => complaint
    [last] => :measure_last(last)
    else => :measure_others
  }
}

fn last_step(played: Game) -> Step {
  proved require played.box.level == :club_run and played.built.is_complete(played.box.level)
  claim (result == :try_lock) == is_certain(played) and result.is_true_of(played)

  seen = Evidence.of(played)
  proof rival.the_evidence_is_enough(played)
  if seen.first_disagreement() is some(run) { return :recheck(run) }
  if find_rival(seen) is some(other) { :tell_apart(telling_run(seen, other)) } else { :try_lock }
}

fn Step.words(self, played: Game, setting: Setting) -> Text {
  (front, rear) = (Lane.front(setting.front), Lane.rear(setting.rear))

  // The later steps also come at a setting with no runs, where there's nothing for a train to fit.
  is_measured = has_runs_at(played, setting)
  match self {
    :begin => "An eccentric builder sealed this bicycle's gears in a case. Turn the crank, read the dials, and build a train that matches."
    :measure_here =>
      "There are no readings at {setting.label()} yet. Try 1/12 of a turn, and then a longer one."
    :settle(which) => "The dials don't count full turns, so several ratios fit. A {settling_turn(clues(played, setting, which))} will show which is right."
    :measure_closely =>
      "A small turn is hard to read closely. Try two turns, to narrow the gold band on the chart."
    :fit_front => "Fit lane {front.label()} to match the middle dial. Its ratio is driver ÷ follower, and is negative since the wheels turn opposite ways."
    :fit_rear => "The road dial turns at lane {front.label()} × lane {rear.label()}. Choose a peg in lane {rear.label()}, and fit the ratio that the chart asks for."
    :measure_others => "Your train fits at {setting.label()}. Move both levers, to measure the other two lanes at once."
    :measure_last(lane) => "Your train fits at {setting.label()}. Move the levers to {setting.engaging(lane).label()}, to measure lane {lane.label()}."
    :fit_other(lane, measured_at) => {
      opening = if is_measured { "Your train fits at {setting.label()}, but lane" } else { "Lane" }
      "{opening} {lane.label()} is still to fit. Move the levers to {measured_at.label()}, where you have its readings."
    }
    :heed_lock(faulty) => {
      opening = if is_measured { "Your train fits here, but the" } else { "The" }
      "{opening} lock holds. Look again at {faulty.label()}, where a longer turn may show why."
    }
    :recheck(run) => {
      opening = if is_measured { "Your train fits here, but it" } else { "Your train" }
      "{opening} disagrees with a run at {run.setting.label()}. Move the levers there, and look at the chart."
    }
    :tell_apart(run) => "Your train fits the notebook, but other wheels fit too. Try {amount_text(run.notches)} at {run.setting.label()}, where some of them would read differently."
    :try_lock =>
      "Your train fits the whole notebook, and no other ratios from the tray do, so try the lock."
  }
}

fn first_run_of(played: Game, lane: Lane) -> Run {
  proved require played.runs.any(run => run.setting.engages(lane))

  played.runs.first_where(run => run.setting.engages(lane)) else panic("the lane has a run")
}

fn has_runs_at(played: Game, setting: Setting) -> Bool {
  played.runs.any(run => run.setting == setting)
}

fn unmeasured_lanes(played: Game) -> List<Lane> {
  claim every lane: Lane { result.has(lane) == has_no_runs(played, lane) }
  claim result.all_distinct(lane => lane)

  played.box.level.lanes().filter(lane => not played.runs.any(run => run.setting.engages(lane)))
}

fn bands(played: Game, setting: Setting, which: Dial) -> List<Band> {
  possible(clues(played, setting, which))
}

fn fits(played: Game, setting: Setting, which: Dial) -> Bool {
  played.built.ratio(played.box.level, setting, which) is some(ratio)
    and bands(played, setting, which).any(band => band.holds(ratio))
}
