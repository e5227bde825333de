// One attempt at one gearbox: the runs in the notebook, the train on the bench, and how it ended.
import json { Json }
import ./deal { deal }
import ./level { Lane, Level }
import ./pairing { Pairing }
import ./puzzle { Fault, Puzzle, Run }
import ./train { Peg, Teeth, Train }

pub type Outcome = sealed | solved | forced
pub type Stars = Int where 0 <= it <= 3

// Which box a game is about, as it's written on the nameplate.
pub data BoxId { level: Level, serial: Int }

// The part of one box's game that a change of wheels can alter, and so all that Undo brings back.
pub type Snapshot { pub readonly id: BoxId, pub readonly built: Train, pub readonly fault: Fault? }

pub type Move =
  | record(Run)
  | open_shortlist(Lane)
  | fit(Peg, Teeth)
  | remove(Peg)
  | fit_lane(Lane, Pairing)
  | restore(Snapshot)
  | try_lock
  | force_open

pub type Game {
  pub readonly serial: Int,
  pub readonly box: Puzzle,
  pub readonly runs: List<Run> = [],
  // The lanes whose shortlists are open.
  pub readonly shortlists: List<Lane> = [],
  pub readonly built: Train = Train(),
  pub readonly wrong_tries: Size = 0,
  // What the lock found wrong with the train, until the player next changes it.
  pub readonly fault: Fault? = none,
  pub readonly outcome: Outcome = :sealed,
}
  claim @built.is_from(@box.tray, @box.level)
  claim @runs.all(run => @box.level.allows(run.setting))
  claim @shortlists.all(lane => @box.level.has_lane(lane))
  // A fault is never left over from an earlier train, where it could keep a right one from the
  // lock.
  claim if @fault is some(fault) {
    @box.level.allows(fault.setting) and @box.fault_in(@built) is not none
  }
  claim if @outcome == :solved { @box.fault_in(@built) is none }
  claim every method { follows(old self, self) }

pub Game is Json

// However it's played, the box stays the same, no run, shortlist or wrong try is taken back, and
// nothing at all changes once the case is open.
pub spec fn follows(before: Game, after: Game) -> Bool {
  after.serial == before.serial
    and identical(after.box, before.box)
    and after.runs.starts_with(before.runs)
    and after.shortlists.starts_with(before.shortlists)
    and after.wrong_tries >= before.wrong_tries
    and (before.outcome == :sealed or identical(after, before))
}

pub fn Game.new(level: Level, serial: Int) -> Game {
  claim result.box.level == level and result.serial == serial
  claim identical(result.box, deal(level, serial))
  claim result.outcome == :sealed and result.wrong_tries == 0
  claim result.runs.is_empty() and result.shortlists.is_empty() and result.built.wheels.is_empty()

  Game { serial, box: deal(level, serial) }
}

pub fn Game.box_id(self) -> BoxId { BoxId { level: @box.level, serial: @serial } }

pub fn Game.is_sealed(self) -> Bool { @outcome == :sealed }

pub fn Game.play(edit self, move: Move) {
  // Only a run or a shortlist can cost the star for par, only the lock can win, and only giving up
  // can lose.
  claim @runs == old @runs
    or (move is :record(run) and not old @runs.has(run) and @runs == old @runs + [run])
  claim @shortlists == old @shortlists
    or (move is :open_shortlist(lane)
      and old @can_open_shortlist(lane)
      and @shortlists == old @shortlists + [lane])
  claim move == :try_lock or @wrong_tries == old @wrong_tries
  claim @outcome == old @outcome
    or (move == :try_lock and @outcome == :solved)
    or (move == :force_open and @outcome == :forced)

  // The player's wheels stay where they are, unless the move is about a wheel.
  claim move is :fit(_, _) | :remove(_) | :fit_lane(_, _) | :restore(_)
    or identical(@built, old @built)

  // No move on a sealed case is ignored, or taken for another.
  claim if old @outcome == :sealed {
    match move {
      :record(run) => @runs.has(run) == @box.level.allows(run.setting)
      :open_shortlist(lane) => not old @can_open_shortlist(lane) or @shortlists.has(lane)
      :fit(peg, wheel) => not old @can_fit(peg, wheel) or @built.wheels.get(peg) == wheel
      :remove(peg) => not @built.wheels.has(peg)
      :fit_lane(lane, entry) => entry.fitted(lane, old @built, @box.tray, @box.level) is none
        or Pairing.of(@built, lane) == entry
      :restore(earlier) => not old @can_restore(earlier) or identical(@snapshot(), earlier)
      :try_lock =>
        (@outcome == :solved) == (@built.is_complete(@box.level) and @box.is_matched_by(@built))
      :force_open => @outcome == :forced
    }
  }

  match move {
    :record(run) => @record(run)
    :open_shortlist(lane) => @open_shortlist(lane)
    :fit(peg, wheel) => @fit(peg, wheel)
    :remove(peg) => @remove(peg)
    :fit_lane(lane, entry) => @fit_lane(lane, entry)
    :restore(earlier) => @restore(earlier)
    :try_lock => @try_lock()
    :force_open => @force_open()
  }
}

// Notes a run. One that's in the notebook already tells nothing new, and so costs nothing.
pub fn Game.record(edit self, run: Run) {
  claim identical(self, Game { ..old self, runs: @runs })
  claim if @outcome == :sealed and @box.level.allows(run.setting) and not old @runs.has(run) {
    @runs == old @runs + [run]
  } else {
    @runs == old @runs
  }

  if @is_sealed() and @box.level.allows(run.setting) and not @runs.has(run) { @runs.push(run) }
}

pub fn Game.has_run_bearing_on(self, lane: Lane) -> Bool {
  @runs.any(run => run.bears_on(lane, @built))
}

pub fn Game.can_open_shortlist(self, lane: Lane) -> Bool {
  claim result
    == (@outcome == :sealed
      and @box.level.has_lane(lane)
      and not @shortlists.has(lane)
      and any run in @runs {
        is_driven = @built.has_pair(:front(run.setting.front))
        match lane {
          :front(gate) => run.setting.front == gate
          :rear(gate) => run.setting.rear == gate and is_driven
          :final_drive => is_driven
        }
      })

  @is_sealed()
    and @box.level.has_lane(lane)
    and not @shortlists.has(lane)
    and @has_run_bearing_on(lane)
}

pub fn Game.open_shortlist(edit self, lane: Lane) {
  claim identical(self, Game { ..old self, shortlists: @shortlists })
  claim @shortlists
    == if old @can_open_shortlist(lane) { old @shortlists + [lane] } else { old @shortlists }

  if @can_open_shortlist(lane) { @shortlists.push(lane) }
}

pub fn Game.can_fit(self, peg: Peg, wheel: Teeth) -> Bool {
  // Any train that the tray can build can be put on the bench, a wheel at a time.
  claim every other: Train {
    if @outcome == :sealed
        and other.is_from(@box.tray, @box.level)
        and other.wheels.get(peg) == wheel {
      result
    }
  }

  @is_sealed() and @box.tray.has(wheel) and peg.is_in(@box.level) and peg.takes(wheel)
}

pub fn Game.fit(edit self, peg: Peg, wheel: Teeth) {
  claim if old @can_fit(peg, wheel) {
    @built.wheels.get(peg) == wheel
  } else {
    identical(self, old self)
  }

  claim every other, kept in old @built.wheels {
    other == peg or kept == wheel or @built.wheels.get(other) == kept
  }

  claim identical(self, old self)
    or identical(self, Game { ..old self, built: @built, fault: none })

  if not @can_fit(peg, wheel) or @built.wheels.get(peg) == wheel { return }
  @built.fit(peg, wheel)
  @fault = none
}

pub fn Game.remove(edit self, peg: Peg) {
  claim if @outcome == :sealed { not @built.wheels.has(peg) }
  claim every other: Peg {
    other == peg or @built.wheels.get(other) == old @built.wheels.get(other)
  }

  claim identical(self, old self)
    or identical(self, Game { ..old self, built: @built, fault: none })

  if not @is_sealed() or not @built.wheels.has(peg) { return }
  @built.remove(peg)
  @fault = none
}

// Replaces a whole lane with an entry from its shortlist. A tab that lags may offer one whose
// wheels have since gone to a finished lane, and that does nothing.
pub fn Game.fit_lane(edit self, lane: Lane, entry: Pairing) {
  claim identical(self, old self) or Pairing.of(@built, lane) == entry
  claim every other: Lane {
    other == lane or @built.lane_ratio(other) == old @built.lane_ratio(other)
  }

  claim identical(self, old self)
    or identical(self, Game { ..old self, built: @built, fault: none })

  if not @is_sealed() or Pairing.of(@built, lane) == entry { return }
  @built = entry.fitted(lane, @built, @box.tray, @box.level) else return
  @fault = none
}

pub fn Game.snapshot(self) -> Snapshot { Snapshot { id: @box_id(), built: @built, fault: @fault } }

// A save that's been edited may have other wheels under the same box number, so the number alone
// isn't enough.
pub fn Game.can_restore(self, earlier: Snapshot) -> Bool {
  @is_sealed()
    and earlier.id == @box_id()
    and earlier.built.is_from(@box.tray, @box.level)
    and (earlier.fault is not some(fault)
      or (@box.level.allows(fault.setting) and @box.fault_in(earlier.built) is not none))
}

// Puts back the wheels and the lock's complaint. Runs, shortlists and wrong tries stay paid for.
pub fn Game.restore(edit self, earlier: Snapshot) {
  claim if old @can_restore(earlier) {
    identical(self, Game { ..old self, built: earlier.built, fault: earlier.fault })
  } else {
    identical(self, old self)
  }

  if not @can_restore(earlier) { return }
  @built = earlier.built
  @fault = earlier.fault
}

// However the game has gone since, and in whichever tab, a sealed case takes its own snapshot back.
pub proof fn can_go_back(before: Game, now: Game) {
  require follows(before, now) and now.outcome == :sealed
  claim now.can_restore(before.snapshot())
}

// Whether the train is ready for the lock, which won't take the same one twice in a row.
pub fn Game.can_try(self) -> Bool {
  claim if @outcome == :sealed and @built.is_complete(@box.level) and @box.is_matched_by(@built) {
    result
  }

  @is_sealed() and @built.is_complete(@box.level) and @fault is none
}

pub fn Game.try_lock(edit self) {
  claim if old @outcome == :sealed {
    (@outcome == :solved) == (@built.is_complete(@box.level) and @box.is_matched_by(@built))
  }

  claim if old @outcome != :sealed { @outcome == old @outcome }
  claim identical(@built, old @built) and identical(@box, old @box)
  claim @shortlists == old @shortlists
  claim @runs == old @runs and (@outcome == :forced) == (old @outcome == :forced)

  // Only a finished train that's wrong costs a try, and only once until it's changed.
  spec is_wrong_try = old @outcome == :sealed
    and old @fault is none
    and old @built.is_complete(@box.level)
    and not old @box.is_matched_by(@built)
  claim @wrong_tries == old @wrong_tries + (if is_wrong_try { 1 } else { 0 })
  claim if is_wrong_try { @fault is some(fault) and @box.is_true_of(@built, fault) }

  if not @can_try() { return }
  @fault = @box.fault_in(@built)
  if @fault is none { @outcome = :solved } else { @wrong_tries += 1 }
}

pub fn Game.force_open(edit self) {
  claim if old @outcome == :sealed { identical(self, Game { ..old self, outcome: :forced }) }

  if @is_sealed() { @outcome = :forced }
}

// Each shortlist counts as one run.
pub fn Game.is_within_par(self) -> Bool {
  claim result == not (@runs.size + @shortlists.size > @box.level.par)

  @runs.size + @shortlists.size <= @box.level.par
}

// What has been spent against par, as in "2 runs" or "2 runs and 1 shortlist".
pub fn Game.spent_text(self) -> Text {
  runs = @runs.size.with_noun("run", "runs")
  if @shortlists.is_empty() { return runs }
  "{runs} and {@shortlists.size.with_noun("shortlist", "shortlists")}"
}

// There's a star for solving the box, one for keeping to par, and one for being right first time.
pub fn Game.stars(self) -> Stars {
  spec keeps_to_par = @runs.size + @shortlists.size <= @box.level.par
  claim (result >= 1) == (@outcome == :solved)
  claim (result >= 2) == (@outcome == :solved and (keeps_to_par or @wrong_tries == 0))
  claim (result == 3) == (@outcome == :solved and keeps_to_par and @wrong_tries == 0)

  // Nobody gets a star for a train that doesn't match.
  claim if @box.fault_in(@built) returns _ { result == 0 or @box.is_matched_by(@built) }

  if @outcome != :solved { return 0 }
  1 + (if @is_within_par() { 1 } else { 0 }) + (if @wrong_tries == 0 { 1 } else { 0 })
}
