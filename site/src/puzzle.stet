// A sealed gearbox with its tray of wheels, and the rule for what opens it.
import json { Json }
import ./dial { Notches }
import ./fraction { Fraction }
import ./level { Dial, Lane, Level, Setting }
import ./train { Teeth, Train }

// Each dial turns less than this many times as fast as the crank. The player is told so, since
// otherwise even the smallest turn would be ambiguous.
pub const top_speed = 5

pub type Puzzle {
  pub readonly level: Level,
  pub readonly secret: Train,
  pub readonly tray: List<Teeth>,
}
  // The tray always has the wheels for one solution, which is the builder's own.
  claim @secret.is_complete(@level) and @secret.is_from(@tray, @level)
  claim keeps_to_top_speed(@secret, @level)

pub Puzzle is Json

// Seals a train in a case, unless it's unfinished or too fast. The tray is sorted, so that its
// order gives nothing away.
pub fn Puzzle.seal(level: Level, secret: Train, spares: [Teeth]) -> Puzzle? {
  claim if result is some(box) { box.level == level and identical(box.secret, secret) }

  if not secret.is_complete(level) or not keeps_to_top_speed(secret, level) { return none }
  if not secret.wheels.all((peg, _) => peg.is_in(level)) { return none }
  Puzzle { level, secret, tray: (secret.wheels.values() + spares).sorted() }
}

fn keeps_to_top_speed(built: Train, level: Level) -> Bool {
  level.settings().all(
    setting => Dial.all.all(
      which => built.ratio(level, setting, which) is some(ratio)
        and ratio.top.abs() < top_speed * ratio.bottom
    )
  )
}

pub fn Puzzle.ratio(self, setting: Setting, which: Dial) -> Fraction {
  require @level.allows(setting)
  claim @secret.ratio(@level, setting, which) == result
  claim -5 * result.bottom < result.top < 5 * result.bottom

  @secret.ratio(@level, setting, which) else panic("a sealed train is complete")
}

// One experiment: the levers are set, and the crank is turned with both dials starting at zero.
pub data Run { setting: Setting, notches: Notches }
pub Run is Json

// Whether a lane's shortlist can use a run. It can use the road dial only once the run's front lane
// is finished.
pub fn Run.bears_on(self, lane: Lane, built: Train) -> Bool {
  @setting.engages(lane) and (lane is :front(_) or built.has_pair(:front(@setting.front)))
}

// What a dial of the sealed box shows after a run.
pub fn Puzzle.reading(self, run: Run, which: Dial) -> Int {
  require @level.allows(run.setting)
  claim never panics
  claim @secret.ratio(@level, run.setting, which) is some(ratio)
    and dial.stops_at(ratio, run.notches, @level.marks, result)

  dial.mark_after(@ratio(run.setting, which), run.notches, @level.marks)
}

// What the same dial would show on the player's train, or none if the drive doesn't reach it.
pub fn Puzzle.prediction(self, built: Train, run: Run, which: Dial) -> Int? {
  claim never panics
  claim match built.ratio(@level, run.setting, which) {
    some(ratio) => result is some(mark) and dial.stops_at(ratio, run.notches, @level.marks, mark)
    none => result is none
  }

  dial.mark_after(try built.ratio(@level, run.setting, which), run.notches, @level.marks)
}

pub type Mistake = stands_still | wrong_way | too_fast | too_slow
pub data Fault { setting: Setting, dial: Dial, mistake: Mistake }
pub Fault is Json

// How a shaft that turns at the ratio `built` differs from one that turns at `wanted`.
fn mistake_in(built: Fraction?, wanted: Fraction) -> Mistake? {
  claim (result is none)
    == (built is some(ours) and ours.top * wanted.bottom == wanted.top * ours.bottom)

  ratio = built else return :stands_still
  if ratio.equals(wanted) { return none }
  if ratio.is_negative() != wanted.is_negative() { return :wrong_way }
  if ratio.abs().is_below(wanted.abs()) { :too_slow } else { :too_fast }
}

// Both shafts have the same ratio and direction as the builder's, wherever the levers are.
pub spec fn Puzzle.is_matched_by(self, built: Train) -> Bool {
  every setting: Setting {
    every which: Dial {
      if @level.allows(setting) { @agrees_at(built, setting, which) }
    }
  }
}

spec fn Puzzle.agrees_at(self, built: Train, setting: Setting, which: Dial) -> Bool {
  built.ratio(@level, setting, which) is some(ours)
    and @secret.ratio(@level, setting, which) is some(theirs)
    and ours.top * theirs.bottom == theirs.top * ours.bottom
}

// What the lock says about a wrong train is so.
pub spec fn Puzzle.is_true_of(self, built: Train, fault: Fault) -> Bool {
  theirs = @secret.ratio(@level, fault.setting, fault.dial) else return false
  ours = built.ratio(@level, fault.setting, fault.dial) else return fault.mistake == :stands_still
  is_same_way = (ours.top < 0) == (theirs.top < 0)
  match fault.mistake {
    :stands_still => false
    :wrong_way => not is_same_way
    :too_fast => is_same_way and ours.top.abs() * theirs.bottom > theirs.top.abs() * ours.bottom
    :too_slow => is_same_way and ours.top.abs() * theirs.bottom < theirs.top.abs() * ours.bottom
  }
}

// The first way in which a train differs from the sealed one, or none if it opens the case. The
// middle dial comes first, since a mistake there spoils the road dial too.
pub fn Puzzle.fault_in(self, built: Train) -> Fault? {
  claim never panics
  claim (result is none) == @is_matched_by(built)
  claim if result is some(fault) {
    @level.allows(fault.setting) and not @agrees_at(built, fault.setting, fault.dial)
  }

  claim if result is some(fault) { @is_true_of(built, fault) }

  settings = @level.settings()
  for dials_done, which in Dial.all {
    // Every setting agrees at the dials that are done.
    invariant every earlier in Dial.all[..dials_done] {
      every setting in settings { @agrees_at(built, setting, earlier) }
    }

    for settings_done, setting in settings {
      // Every setting so far agrees at this dial.
      invariant every earlier in settings[..settings_done] { @agrees_at(built, earlier, which) }

      mistake =
        mistake_in(built.ratio(@level, setting, which), @ratio(setting, which)) else continue
      return Fault { setting, dial: which, mistake }
    }
  }

  none
}

// No box is impossible: the tray can build a train that opens it.
pub proof fn can_be_opened(puzzle: Puzzle) {
  claim puzzle.secret.is_from(puzzle.tray, puzzle.level) and puzzle.is_matched_by(puzzle.secret)
}

// The notebook never tells a player that a winning train is wrong.
pub proof fn a_match_agrees_with_every_run(puzzle: Puzzle, built: Train, run: Run, which: Dial) {
  require puzzle.is_matched_by(built) and puzzle.level.allows(run.setting)
  claim puzzle.prediction(built, run, which) == puzzle.reading(run, which)

  prove puzzle.agrees_at(built, run.setting, which)

  if built.ratio(puzzle.level, run.setting, which) is some(ours) {
    theirs = puzzle.ratio(run.setting, which)
    dial.equal_positions_read_alike(
      dial.position(ours, run.notches),
      dial.position(theirs, run.notches),
      puzzle.level.marks,
    )
  }
}
