// The line of advice above the case. It coaches the first level step by step, and introduces the
// others.
import ./deduction { clues, fits, possible, settling_turn }
import ./dial { amount_text }
import ./evidence { Evidence }
import ./game { Game }
import ./level { Dial, Lane, Setting }
import ./puzzle { Run }
import ./rival { agrees_with, find_rival, fits_notebook, is_rival, read_differently, telling_run }
import ./train { Train }

pub fn advice(played: Game, setting: Setting) -> Text {
  match played.box.level {
    :club_run => next_step(played, setting).words(played, setting)
    :hill_climb => "Some lanes now hide an idler, a small wheel between the two that makes their ratio positive. Its size doesn't matter."
    :time_trial => "There's a third front lane, and the wheels come in any size. Build up from small turns to long ones to tell close ratios apart."
    :classic => "A final drive is always in gear, and has no dial before it. Any wheels will do, so long as each rear lane × final comes out right."
    :grand_tour => "This is the builder's masterpiece: nine gears, a final drive, and only twelve marks on a dial."
  }
}

// The coach knows only the tray, the notebook, the player's train and what the lock has said.
pub proof fn alike_games_get_the_same_advice(a: Game, b: Game, setting: Setting) {
  require a.box.level == b.box.level and a.box.tray == b.box.tray and a.runs == b.runs
  require every run in a.runs {
    every which: Dial { a.box.reading(run, which) == b.box.reading(run, which) }
  }

  require identical(a.built, b.built) and a.fault == b.fault
  claim if advice(a, setting) returns ours {
    if advice(b, setting) returns theirs { ours == theirs }
  }

  prove identical(Evidence.of(a), Evidence.of(b))
  prove clues(a, setting, :middle) == clues(b, setting, :middle)
  prove clues(a, setting, :road) == clues(b, setting, :road)
  prove if work_at_levers(a, setting) returns ours {
    if work_at_levers(b, setting) returns theirs { ours == theirs }
  }

  prove if a.box.level == :club_run {
    if doubt_about_train(a) returns ours {
      if doubt_about_train(b) returns theirs { ours == theirs }
    }
  }

  prove if a.box.level == :club_run {
    if next_step(a, setting) returns ours {
      if next_step(b, setting) returns theirs { ours == theirs }
    }
  }
}

type Step =
  | begin
  | measure_here
  | settle(Dial)
  | measure_closely
  | fit_front
  | fit_rear
  | measure_others
  | measure_last(Lane)
  | heed_lock(Setting)
  | fit_other(Lane, Setting)
  | recheck(Run)
  | tell_apart(Run)
  | try_lock

spec fn is_certain(played: Game) -> Bool {
  fits_notebook(played, played.built) and every other: Train { not is_rival(played, other) }
}

spec fn has_no_runs(played: Game, lane: Lane) -> Bool {
  played.box.level.has_lane(lane) and every run in played.runs { not run.setting.engages(lane) }
}

// What the coach says about the notebook and the train is so.
spec fn Step.is_true_of(self, played: Game) -> Bool {
  match self {
    :measure_others => any lane: Lane {
      any other: Lane {
        lane != other and has_no_runs(played, lane) and has_no_runs(played, other)
      }
    }
    :measure_last(last) => every lane: Lane { has_no_runs(played, lane) == (lane == last) }
    :fit_other(lane, measured_at) => played.box.level.has_lane(lane)
      and not played.built.has_pair(lane)
      and measured_at.engages(lane)
      and played.runs.any(run => run.setting == measured_at)
    :recheck(run) => any at in 0..played.runs.size {
      played.runs[at] == run
        and not agrees_with(played, played.built, run)
        and every earlier in played.runs[..at] { agrees_with(played, played.built, earlier) }
    }
    :tell_apart(run) => fits_notebook(played, played.built)
      and played.box.level.allows(run.setting)
      and any other: Train {
        is_rival(played, other) and read_differently(played, other, run)
      }
    else => true
  }
}

// The coach's order, with the numbers that README.md gives it.
fn next_step(played: Game, setting: Setting) -> Step {
  require played.box.level == :club_run
  claim (result == :try_lock) == is_certain(played)
  claim result.is_true_of(played)

  // If the coach says to try the lock, the lock opens.
  claim if result == :try_lock {
    played.built.is_complete(played.box.level) and played.box.is_matched_by(played.built)
  }

  proof rival.no_rival_means_a_match(played)

  // 1. There's no doubt about the train.
  doubt = doubt_about_train(played) else return :try_lock

  // 2. There are no runs at all.
  if played.runs.is_empty() { return :begin }

  // 3. The levers' own setting needs a run or wheels.
  if work_at_levers(played, setting) is some(step) { return step }

  // 4. A lane has no runs.
  if lanes_to_measure(played) is some(step) { return step }

  // 5. The lock has held.
  if played.fault is some(fault) { return :heed_lock(fault.setting) }

  // 6. A lane is still to fit. 7. A run disagrees. 8. Other wheels fit too.
  match doubt {
    :unfinished(lane) => :fit_other(lane, first_run_of(played, lane).setting)
    :disagreement(run) => :recheck(run)
    :rival(run) => :tell_apart(run)
  }
}

// Why the train isn't certain to be right. A rival comes with a run that tells it apart.
type Doubt = unfinished(Lane) | disagreement(Run) | rival(Run)

fn doubt_about_train(played: Game) -> Doubt? {
  proved require played.box.level == :club_run
  claim (result is none) == is_certain(played)
  claim match result {
    some(:unfinished(lane)) => played.box.level.has_lane(lane) and not played.built.has_pair(lane)
    some(:disagreement(run)) => Step.recheck(run).is_true_of(played)
    some(:rival(run)) => Step.tell_apart(run).is_true_of(played)
    none => true
  }

  if played.box.level.lanes().first_where(lane => not played.built.has_pair(lane)) is some(lane) {
    return :unfinished(lane)
  }

  seen = Evidence.of(played)
  proof rival.the_evidence_is_enough(played)
  if seen.first_disagreement() is some(run) { return :disagreement(run) }
  :rival(telling_run(seen, try find_rival(seen)))
}

// There's none once the train fits a close reading here. Nor is there at a setting with no runs,
// once every lane has one.
fn work_at_levers(played: Game, setting: Setting) -> Step? {
  claim if result is some(step) { step != :try_lock and step.is_true_of(played) }

  if not has_runs_at(played, setting) {
    return if unmeasured_lanes(played).is_empty() { none } else { :measure_here }
  }

  middle = possible(clues(played, setting, :middle))
  if middle.size > 1 { return :settle(:middle) }
  road = possible(clues(played, setting, :road))
  if road.size > 1 { return :settle(:road) }
  if middle.any(band => band.width() > 0.1) { return :measure_closely }
  if not fits(played.built.ratio(played.box.level, setting, :middle), middle) { return :fit_front }
  if not fits(played.built.ratio(played.box.level, setting, :road), road) { return :fit_rear }
  none
}

fn lanes_to_measure(played: Game) -> Step? {
  claim match result {
    some(step) => step != :try_lock and step.is_true_of(played)
    none => every lane: Lane { not has_no_runs(played, lane) }
  }

  unmeasured = unmeasured_lanes(played)
  prove if unmeasured[..] is [one, other, ..] {
    one != other and has_no_runs(played, one) and has_no_runs(played, other)
  }

  match unmeasured[..] {
    [] => none
    [last] => :measure_last(last)
    else => :measure_others
  }
}

fn Step.words(self, played: Game, setting: Setting) -> Text {
  (front, rear) = (Lane.front(setting.front), Lane.rear(setting.rear))

  // The later steps also come at a setting with no runs, where there's nothing for a train to fit.
  is_measured = has_runs_at(played, setting)
  match self {
    :begin => "An eccentric builder sealed this bicycle's gears in a case. Turn the crank, read the dials, and build a train that matches."
    :measure_here =>
      "There are no readings at {setting.label()} yet. Try 1/12 of a turn, and then a longer one."
    :settle(which) => "The dials don't count full turns, so several ratios fit. A {settling_turn(clues(played, setting, which))} will show which is right."
    :measure_closely =>
      "A small turn is hard to read closely. Try two turns, to narrow the gold band on the chart."
    :fit_front => "Fit lane {front.label()} to match the middle dial. Its ratio is driver ÷ follower, and is negative since the wheels turn opposite ways."
    :fit_rear => "The road dial turns at lane {front.label()} × lane {rear.label()}. Choose a peg in lane {rear.label()}, and fit the ratio that the chart asks for."
    :measure_others => "Your train fits at {setting.label()}. Move both levers, to measure the other two lanes at once."
    :measure_last(lane) => "Your train fits at {setting.label()}. Move the levers to {setting.engaging(lane).label()}, to measure lane {lane.label()}."
    :fit_other(lane, measured_at) => {
      opening = if is_measured { "Your train fits at {setting.label()}, but lane" } else { "Lane" }
      "{opening} {lane.label()} is still to fit. Move the levers to {measured_at.label()}, where you have its readings."
    }
    :heed_lock(faulty) => {
      opening = if is_measured { "Your train fits here, but the" } else { "The" }
      "{opening} lock holds. Look again at {faulty.label()}, where a longer turn may show why."
    }
    :recheck(run) => {
      opening = if is_measured { "Your train fits here, but it" } else { "Your train" }
      "{opening} disagrees with a run at {run.setting.label()}. Move the levers there, and look at the chart."
    }
    :tell_apart(run) => "Your train fits the notebook, but other wheels fit too. Try {amount_text(run.notches)} at {run.setting.label()}, where some of them would read differently."
    :try_lock =>
      "Your train fits the whole notebook, and no other ratios from the tray do, so try the lock."
  }
}

fn first_run_of(played: Game, lane: Lane) -> Run {
  proved require played.runs.any(run => run.setting.engages(lane))

  played.runs.first_where(run => run.setting.engages(lane)) else panic("the lane has a run")
}

fn has_runs_at(played: Game, setting: Setting) -> Bool {
  played.runs.any(run => run.setting == setting)
}

fn unmeasured_lanes(played: Game) -> List<Lane> {
  claim every lane: Lane { result.has(lane) == has_no_runs(played, lane) }
  claim result.all_distinct(lane => lane)

  played.box.level.lanes().filter(lane => not played.runs.any(run => run.setting.engages(lane)))
}
