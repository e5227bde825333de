// The search for a rival: a finished train from the tray that agrees with every run, and differs
// from the player's in some ratio or direction. It doesn't try idlers, which a Club Run hasn't got.
import ./dial { most_turns, notches_per_turn }
import ./game { Game }
import ./level { Dial, Lane, Level, Setting }
import ./puzzle { Run }
import ./train { Peg, Teeth, Train }

pub data Note { run: Run, middle: Int, road: Int }

// All that the search is told. The builder's train isn't part of it.
pub data Evidence { level: Level, tray: List<Teeth>, notes: List<Note>, built: Train }

pub fn Evidence.of(played: Game) -> Evidence {
  notes = played.runs.map(run => Note {
    run,
    middle: played.box.reading(run, :middle),
    road: played.box.reading(run, :road),
  })

  Evidence { level: played.box.level, tray: played.box.tray, notes, built: played.built }
}

// The earliest run on which the player's train would have read differently.
pub fn Evidence.first_disagreement(self) -> Run? {
  @notes.first_where(note => @rules_out(note, @built))?.run
}

// An unfinished train is only judged at the dials that its drive reaches.
fn Evidence.rules_out(self, note: Note, built: Train) -> Bool {
  (@mark(built, note.run, :middle) is some(middle) and middle != note.middle)
    or (@mark(built, note.run, :road) is some(road) and road != note.road)
}

fn Evidence.mark(self, built: Train, run: Run, which: Dial) -> Int? {
  dial.mark_after(try built.ratio(@level, run.setting, which), run.notches, @level.marks)
}

pub fn Evidence.find_rival(self) -> Train? {
  require @level.idlers == 0

  // Any wheels will do in a lane with no runs, so it waits for those that the others leave.
  lanes = @level.lanes().sorted_by(lane => not @notes.any(note => note.run.setting.engages(lane)))
  @finish(Train(), lanes)
}

// Fits these lanes in every way, and drops a train as soon as a run rules it out.
fn Evidence.finish(self, begun: Train, lanes: [Lane]) -> Train? {
  lane = lanes.first() else return if @differs(begun) { begun } else { none }
  spares = @tray.filter(wheel => begun.peg_of(wheel) is none)
  notes = @notes.filter(note => note.run.setting.engages(lane))
  for driver in spares {
    for follower in spares {
      if driver == follower { continue }
      var next = copy begun
      next.fit(Peg { lane, role: :driver }, driver)
      next.fit(Peg { lane, role: :follower }, follower)
      if notes.any(note => @rules_out(note, next)) { continue }
      if @finish(next, lanes[1..]) is some(rival) { return rival }
    }
  }

  none
}

fn Evidence.differs(self, other: Train) -> Bool {
  @level.settings().any(
    setting => Dial.all.any(
      which => @built.ratio(@level, setting, which) is some(ours)
        and other.ratio(@level, setting, which) is some(theirs)
        and not ours.equals(theirs)
    )
  )
}

// The shortest run of two turns or more on which a rival and the player's train read differently.
// Settings that have runs already come first, so that the new reading narrows their charts.
pub fn Evidence.telling_run(self, rival: Train) -> Run {
  settings = @level.settings().sorted_by(setting => @notes.all(note => note.run.setting != setting))
  for notches in 2 * notches_per_turn..=most_turns * notches_per_turn {
    for setting in settings {
      run = Run { setting, notches }
      if Dial.all.any(which => @mark(@built, run, which) != @mark(rival, run, which)) { return run }
    }
  }

  // Unequal lanes differ by at least 1/1560. Even behind 12:40, that's over a mark in 100 turns.
  panic("a Club Run's dials can tell any two ratios apart")
}
