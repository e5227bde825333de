// The search for a rival: a finished train from the tray that agrees with every run, and differs
// from the player's in some ratio or direction. It doesn't try idlers, which a Club Run hasn't got.
import ./dial { most_turns, notches_per_turn }
import ./game { Game }
import ./level { Dial, Lane, Level, Setting }
import ./puzzle { Run }
import ./train { Peg, Teeth, Train }

// These five say what the rules mean, in terms of the game. The search works from an Evidence.
pub spec fn agrees_with(played: Game, built: Train, run: Run) -> Bool {
  every which: Dial {
    played.box.prediction(built, run, which) == played.box.reading(run, which)
  }
}

pub spec fn fits_notebook(played: Game, built: Train) -> Bool {
  built.is_complete(played.box.level)
    and every run in played.runs { agrees_with(played, built, run) }
}

spec fn have_unequal_ratios(level: Level, one: Train, other: Train) -> Bool {
  any setting: Setting {
    any which: Dial {
      level.allows(setting)
        and one.ratio(level, setting, which) is some(ours)
        and other.ratio(level, setting, which) is some(theirs)
        and ours.top * theirs.bottom != theirs.top * ours.bottom
    }
  }
}

pub spec fn is_rival(played: Game, other: Train) -> Bool {
  other.is_from(played.box.tray, played.box.level)
    and fits_notebook(played, other)
    and have_unequal_ratios(played.box.level, played.built, other)
}

pub spec fn read_differently(played: Game, other: Train, run: Run) -> Bool {
  any which: Dial {
    played.box.prediction(played.built, run, which) != played.box.prediction(other, run, which)
  }
}

pub data Note { run: Run, middle: Int, road: Int }

// All that the search is told. The builder's train isn't part of it.
pub data Evidence { level: Level, tray: List<Teeth>, notes: List<Note>, built: Train }

pub fn Evidence.of(played: Game) -> Evidence {
  claim result.level == played.box.level
    and result.tray == played.box.tray
    and identical(result.built, played.built)
  claim result.notes.size == played.runs.size
  claim every at in 0..played.runs.size {
    run = played.runs[at]
    result.notes[at] == Note {
      run,
      middle: played.box.reading(run, :middle),
      road: played.box.reading(run, :road),
    }
  }

  notes = played.runs.map(run => Note {
    run,
    middle: played.box.reading(run, :middle),
    road: played.box.reading(run, :road),
  })

  Evidence { level: played.box.level, tray: played.box.tray, notes, built: played.built }
}

// The earliest run on which the player's train would have read differently.
pub fn Evidence.first_disagreement(self) -> Run? {
  @notes.first_where(note => @rules_out(note, @built))?.run
}

// An unfinished train is only judged at the dials that its drive reaches.
fn Evidence.rules_out(self, note: Note, built: Train) -> Bool {
  (@mark(built, note.run, :middle) is some(middle) and middle != note.middle)
    or (@mark(built, note.run, :road) is some(road) and road != note.road)
}

fn Evidence.mark(self, built: Train, run: Run, which: Dial) -> Int? {
  dial.mark_after(try built.ratio(@level, run.setting, which), run.notches, @level.marks)
}

pub spec fn Evidence.admits_rival(self, other: Train) -> Bool {
  other.is_from(@tray, @level)
    and other.is_complete(@level)
    and @notes.all(note => not @rules_out(note, other))
    and @differs(other)
}

spec fn is_part_of(part: Train, whole: Train) -> Bool {
  every peg, wheel in part.wheels { whole.wheels.get(peg) == wheel }
}

// Finishes a train as a rival, if there's any way to. It fits a lane at a time, and drops a pair of
// wheels as soon as a run rules it out.
pub fn Evidence.find_rival(self, begun: Train = Train()) -> Train? {
  proved require @level.idlers == 0 and begun.is_from(@tray, @level)
  proved require every peg, _ in begun.wheels { begun.has_pair(peg.lane) }
  proved require @notes.all(note => not @rules_out(note, begun))
  claim match result {
    some(rival) => @admits_rival(rival)
    none => every other: Train { not (@admits_rival(other) and is_part_of(begun, other)) }
  }

  proof parts_of_a_rival(self, begun)
  lane = @next_lane(begun) else return if @differs(begun) { begun } else { none }
  spares = @spares(begun)
  notes = @notes.filter(note => note.run.setting.engages(lane))
  proof the_rest_are_spare(self, begun, lane)
  for drivers_done, driver in spares {
    invariant every other: Train {
      if @admits_rival(other) and is_part_of(begun, other) {
        every tried in spares[..drivers_done] { other.wheel(lane, :driver) != tried }
      }
    }

    for followers_done, follower in spares {
      invariant every other: Train {
        if @admits_rival(other)
            and is_part_of(begun, other)
            and other.wheel(lane, :driver) == driver {
          every tried in spares[..followers_done] { other.wheel(lane, :follower) != tried }
        }
      }

      if driver == follower { continue }
      next = with_pair(begun, lane, driver, follower)
      prove next.is_from(@tray, @level)
      proof parts_of_a_rival(self, next)
      prove if notes.any(note => @rules_out(note, next)) {
        not @notes.all(note => not @rules_out(note, next))
      }

      if notes.any(note => @rules_out(note, next)) { continue }
      if @find_rival(begun: next) is some(rival) { return rival }
    }
  }

  none
}

fn Evidence.spares(self, begun: Train) -> List<Teeth> {
  claim every wheel: Teeth {
    result.has(wheel) == (@tray.has(wheel) and every _, used in begun.wheels { used != wheel })
  }

  @tray.filter(wheel => begun.peg_of(wheel) is none)
}

fn with_pair(begun: Train, lane: Lane, driver: Teeth, follower: Teeth) -> Train {
  proved require driver != follower
    and begun.peg_of(driver) is none
    and begun.peg_of(follower) is none
  claim every peg: Peg {
    result.wheels.get(peg)
      == if peg == Peg { lane, role: :driver } {
        some(driver)
      } else if peg == Peg { lane, role: :follower } {
        some(follower)
      } else {
        begun.wheels.get(peg)
      }
  }

  claim every whole: Train {
    if is_part_of(begun, whole)
        and whole.wheel(lane, :driver) == driver
        and whole.wheel(lane, :follower) == follower {
      is_part_of(result, whole)
    }
  }

  var next = copy begun
  next.fit(Peg { lane, role: :driver }, driver)
  next.fit(Peg { lane, role: :follower }, follower)
  next
}

// Any wheels will do in a lane with no runs, so it waits for those that the others leave.
fn Evidence.next_lane(self, begun: Train) -> Lane? {
  claim match result {
    some(lane) => @level.has_lane(lane) and not begun.has_pair(lane)
    none => begun.is_complete(@level)
  }

  empty = @level.lanes().filter(lane => not begun.has_pair(lane))
  empty.first_where(lane => @notes.any(note => note.run.setting.engages(lane))) else empty.first()
}

fn Evidence.differs(self, other: Train) -> Bool {
  claim result == have_unequal_ratios(@level, @built, other)

  @level.settings().any(
    setting => Dial.all.any(
      which => @built.ratio(@level, setting, which) is some(ours)
        and other.ratio(@level, setting, which) is some(theirs)
        and not ours.equals(theirs)
    )
  )
}

// A run of two turns or more on which a rival and the player's train read differently. Settings
// that have runs already come first, so that the new reading narrows their charts.
pub fn Evidence.telling_run(self, rival: Train) -> Run {
  claim @level.allows(result.setting) and @tells_apart(rival, result)

  settings = @level.settings().sorted_by(setting => @notes.all(note => note.run.setting != setting))
  for setting in settings {
    for notches in 2 * notches_per_turn..=most_turns * notches_per_turn {
      run = Run { setting, notches }
      if @tells_apart(rival, run) { return run }
    }
  }

  // Unequal lanes differ by at least 1/1560. Even behind 12:40, that's over a mark in 100 turns.
  panic("a Club Run's dials can tell any two ratios apart")
}

fn Evidence.tells_apart(self, other: Train, run: Run) -> Bool {
  Dial.all.any(which => @mark(@built, run, which) != @mark(other, run, which))
}

// The builder's train agrees with every run, so it's either a rival or a match.
pub proof fn no_rival_means_a_match(played: Game) {
  claim if played.built.is_complete(played.box.level) and not is_rival(played, played.box.secret) {
    played.box.is_matched_by(played.built)
  }

  prove fits_notebook(played, played.box.secret)
}

// Judging a train by the evidence is the same as judging it by the game's own notebook.
pub proof fn the_evidence_is_enough(played: Game) {
  spec seen = Evidence.of(played)
  claim every other: Train {
    if other.is_complete(seen.level) {
      every at in 0..played.runs.size {
        seen.rules_out(seen.notes[at], other) == not agrees_with(played, other, played.runs[at])
      }
    }
  }

  claim every other: Train { seen.admits_rival(other) == is_rival(played, other) }
  claim every other: Train {
    every run: Run {
      seen.tells_apart(other, run) == read_differently(played, other, run)
    }
  }

  prove every other: Train {
    every run: Run {
      every which: Dial {
        seen.mark(other, run, which) == played.box.prediction(other, run, which)
      }
    }
  }
}

// With no idlers, more wheels can't change a ratio that a train already has.
proof fn ratios_stay(seen: Evidence, part: Train, whole: Train) {
  require seen.level.idlers == 0
    and whole.is_from(seen.tray, seen.level)
    and is_part_of(part, whole)
  claim every setting: Setting {
    every which: Dial {
      if part.ratio(seen.level, setting, which) is some(ratio) {
        whole.ratio(seen.level, setting, which) == ratio
      }
    }
  }

  prove every lane: Lane {
    if part.has_pair(lane) { whole.lane_ratio(lane) == part.lane_ratio(lane) }
  }
}

// What a rival has in common with each part of it.
proof fn parts_of_a_rival(seen: Evidence, part: Train) {
  require seen.level.idlers == 0
  claim every other: Train {
    if seen.admits_rival(other) and is_part_of(part, other) {
      seen.notes.all(note => not seen.rules_out(note, part))
        and (seen.differs(part) or not part.is_complete(seen.level))
    }
  } by {
    if seen.admits_rival(other) and is_part_of(part, other) { ratios_stay(seen, part, other) }
  }
}

// A rival's wheels for an empty lane are among those that haven't been used.
proof fn the_rest_are_spare(seen: Evidence, part: Train, lane: Lane) {
  require seen.level.has_lane(lane) and every peg, _ in part.wheels { peg.lane != lane }
  claim every other: Train {
    if seen.admits_rival(other) and is_part_of(part, other) {
      other.wheel(lane, :driver) is some(driver)
        and other.wheel(lane, :follower) is some(follower)
        and driver != follower
        and seen.spares(part).has(driver)
        and seen.spares(part).has(follower)
    }
  } by {
    if seen.admits_rival(other) and is_part_of(part, other) {
      is_spare(seen, part, other, Peg { lane, role: :driver })
      is_spare(seen, part, other, Peg { lane, role: :follower })
    }
  }
}

proof fn is_spare(seen: Evidence, part: Train, whole: Train, peg: Peg) {
  require whole.is_from(seen.tray, seen.level)
    and is_part_of(part, whole)
    and not part.wheels.has(peg)
  claim if whole.wheels.get(peg) is some(wheel) { seen.spares(part).has(wheel) }
}
