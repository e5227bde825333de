// One attempt at one gearbox: the runs in the notebook, the train on the bench, and how it ended.
import json { Json }
import ./deal { deal }
import ./level { Level }
import ./puzzle { Fault, Puzzle, Run }
import ./train { Peg, Teeth, Train }

pub type Outcome = sealed | solved | forced
pub type Stars = Int where 0 <= it <= 3

pub type Game {
  pub readonly serial: Int,
  pub readonly box: Puzzle,
  pub readonly runs: List<Run> = [],
  pub readonly built: Train = Train(),
  pub readonly wrong_tries: Size = 0,
  // What the lock found wrong with the train, until the player next changes it.
  pub readonly fault: Fault? = none,
  pub readonly outcome: Outcome = :sealed,
}
  claim @built.is_from(@box.tray, @box.level)
  claim @runs.all(run => @box.level.allows(run.setting))
  // A fault is never left over from an earlier train, where it could keep a right one from the
  // lock.
  claim if @fault is some(fault) {
    @box.level.allows(fault.setting) and @box.fault_in(@built) is not none
  }
  claim if @outcome == :solved { @box.fault_in(@built) is none }

pub Game is Json

pub fn Game.new(level: Level, serial: Int) -> Game {
  claim result.box.level == level

  Game { serial, box: deal(level, serial) }
}

pub fn Game.is_sealed(self) -> Bool { @outcome == :sealed }

// Notes a run. One that's in the notebook already tells nothing new, and so costs nothing.
pub fn Game.record(edit self, run: Run) {
  if @is_sealed() and @box.level.allows(run.setting) and not @runs.has(run) { @runs.push(run) }
}

pub fn Game.can_fit(self, peg: Peg, wheel: Teeth) -> Bool {
  @is_sealed() and @box.tray.has(wheel) and peg.is_in(@box.level) and peg.takes(wheel)
}

pub fn Game.fit(edit self, peg: Peg, wheel: Teeth) {
  claim if old @can_fit(peg, wheel) {
    @built.wheels.get(peg) == wheel
  } else {
    identical(self, old self)
  }

  if not @can_fit(peg, wheel) or @built.wheels.get(peg) == wheel { return }
  @built.fit(peg, wheel)
  @fault = none
}

pub fn Game.remove(edit self, peg: Peg) {
  if not @is_sealed() or not @built.wheels.has(peg) { return }
  @built.remove(peg)
  @fault = none
}

// Whether the train is ready for the lock, which won't take the same one twice in a row.
pub fn Game.can_try(self) -> Bool {
  @is_sealed() and @built.is_complete(@box.level) and @fault is none
}

pub fn Game.try_lock(edit self) {
  claim if old @outcome == :sealed {
    (@outcome == :solved) == (@built.is_complete(@box.level) and @box.is_matched_by(@built))
  }

  claim if old @outcome != :sealed { @outcome == old @outcome }
  claim identical(@built, old @built) and identical(@box, old @box)

  if not @can_try() { return }
  @fault = @box.fault_in(@built)
  if @fault is none { @outcome = :solved } else { @wrong_tries += 1 }
}

pub fn Game.force_open(edit self) {
  if @is_sealed() { @outcome = :forced }
}

pub fn Game.is_within_par(self) -> Bool { @runs.size <= @box.level.par }

// There's a star for solving the box, one for keeping to par, and one for being right first time.
pub fn Game.stars(self) -> Stars {
  if @outcome != :solved { return 0 }
  1 + (if @is_within_par() { 1 } else { 0 }) + (if @wrong_tries == 0 { 1 } else { 0 })
}
