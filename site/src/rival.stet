// The search for a rival: a finished train from the tray that agrees with every run, and differs
// from the player's in some ratio or direction. It doesn't try idlers, which a Club Run hasn't got.
import ./dial { most_turns, notches_per_turn }
import ./evidence { Evidence }
import ./game { Game }
import ./level { Dial, Lane, Level, Setting }
import ./puzzle { Run }
import ./train { Peg, Teeth, Train }

// These five say what the rules mean, in terms of the game. The search works from an Evidence.
pub spec fn agrees_with(played: Game, built: Train, run: Run) -> Bool {
  every which: Dial {
    played.box.prediction(built, run, which) == played.box.reading(run, which)
  }
}

pub spec fn fits_notebook(played: Game, built: Train) -> Bool {
  built.is_complete(played.box.level)
    and every run in played.runs { agrees_with(played, built, run) }
}

spec fn have_unequal_ratios(level: Level, one: Train, other: Train) -> Bool {
  any setting: Setting {
    any which: Dial {
      level.allows(setting)
        and one.ratio(level, setting, which) is some(ours)
        and other.ratio(level, setting, which) is some(theirs)
        and ours.top * theirs.bottom != theirs.top * ours.bottom
    }
  }
}

pub spec fn is_rival(played: Game, other: Train) -> Bool {
  other.is_from(played.box.tray, played.box.level)
    and fits_notebook(played, other)
    and have_unequal_ratios(played.box.level, played.built, other)
}

pub spec fn read_differently(played: Game, other: Train, run: Run) -> Bool {
  any which: Dial {
    played.box.prediction(played.built, run, which) != played.box.prediction(other, run, which)
  }
}

pub spec fn admits_rival(seen: Evidence, other: Train) -> Bool {
  other.is_from(seen.tray, seen.level)
    and other.is_complete(seen.level)
    and seen.notes.all(note => not seen.rules_out(note, other))
    and differs(seen, other)
}

spec fn is_part_of(part: Train, whole: Train) -> Bool {
  every peg, wheel in part.wheels { whole.wheels.get(peg) == wheel }
}

// Finishes a train as a rival, if there's any way to. It fits a lane at a time, and drops a pair of
// wheels as soon as a run rules it out.
pub fn find_rival(seen: Evidence, begun: Train = Train()) -> Train? {
  proved require seen.level.idlers == 0 and begun.is_from(seen.tray, seen.level)
  proved require every peg, _ in begun.wheels { begun.has_pair(peg.lane) }
  proved require seen.notes.all(note => not seen.rules_out(note, begun))
  claim match result {
    some(rival) => admits_rival(seen, rival)
    none => every other: Train { not (admits_rival(seen, other) and is_part_of(begun, other)) }
  }

  proof parts_of_a_rival(seen, begun)
  lane = next_lane(seen, begun) else return if differs(seen, begun) { begun } else { none }
  wheels = unfitted(seen, begun)
  notes = seen.notes.filter(note => note.run.setting.engages(lane))
  proof the_rest_are_unfitted(seen, begun, lane)
  for drivers_done, driver in wheels {
    invariant every other: Train {
      if admits_rival(seen, other) and is_part_of(begun, other) {
        every tried in wheels[..drivers_done] { other.wheel(lane, :driver) != tried }
      }
    }

    for followers_done, follower in wheels {
      invariant every other: Train {
        if admits_rival(seen, other)
            and is_part_of(begun, other)
            and other.wheel(lane, :driver) == driver {
          every tried in wheels[..followers_done] { other.wheel(lane, :follower) != tried }
        }
      }

      if driver == follower { continue }
      next = with_pair(begun, lane, driver, follower)
      prove next.is_from(seen.tray, seen.level)
      proof parts_of_a_rival(seen, next)
      prove if notes.any(note => seen.rules_out(note, next)) {
        not seen.notes.all(note => not seen.rules_out(note, next))
      }

      if notes.any(note => seen.rules_out(note, next)) { continue }
      if find_rival(seen, begun: next) is some(rival) { return rival }
    }
  }

  none
}

// The tray's wheels that aren't in a train yet.
fn unfitted(seen: Evidence, begun: Train) -> List<Teeth> {
  claim every wheel: Teeth {
    result.has(wheel) == (seen.tray.has(wheel) and every _, used in begun.wheels { used != wheel })
  }

  seen.tray.filter(wheel => begun.peg_of(wheel) is none)
}

fn with_pair(begun: Train, lane: Lane, driver: Teeth, follower: Teeth) -> Train {
  proved require driver != follower
    and begun.peg_of(driver) is none
    and begun.peg_of(follower) is none
  claim every peg: Peg {
    result.wheels.get(peg)
      == if peg == Peg { lane, role: :driver } {
        some(driver)
      } else if peg == Peg { lane, role: :follower } {
        some(follower)
      } else {
        begun.wheels.get(peg)
      }
  }

  claim every whole: Train {
    if is_part_of(begun, whole)
        and whole.wheel(lane, :driver) == driver
        and whole.wheel(lane, :follower) == follower {
      is_part_of(result, whole)
    }
  }

  var next = copy begun
  next.fit(Peg { lane, role: :driver }, driver)
  next.fit(Peg { lane, role: :follower }, follower)
  next
}

// Any wheels will do in a lane with no runs, so it waits for those that the others leave.
fn next_lane(seen: Evidence, begun: Train) -> Lane? {
  claim match result {
    some(lane) => seen.level.has_lane(lane) and not begun.has_pair(lane)
    none => begun.is_complete(seen.level)
  }

  empty = seen.level.lanes().filter(lane => not begun.has_pair(lane))
  empty.first_where(lane => seen.notes.any(note => note.run.setting.engages(lane)))
    else empty.first()
}

fn differs(seen: Evidence, other: Train) -> Bool {
  claim result == have_unequal_ratios(seen.level, seen.built, other)

  seen.level.settings().any(
    setting => Dial.all.any(
      which => seen.built.ratio(seen.level, setting, which) is some(ours)
        and other.ratio(seen.level, setting, which) is some(theirs)
        and not ours.equals(theirs)
    )
  )
}

// A run of two turns or more on which a rival and the player's train read differently. Settings
// that have runs already come first, so that the new reading narrows their charts.
pub fn telling_run(seen: Evidence, rival: Train) -> Run {
  claim seen.level.allows(result.setting) and tells_apart(seen, rival, result)

  settings =
    seen.level.settings().sorted_by(setting => seen.notes.all(note => note.run.setting != setting))
  for setting in settings {
    for notches in 2 * notches_per_turn..=most_turns * notches_per_turn {
      run = Run { setting, notches }
      if tells_apart(seen, rival, run) { return run }
    }
  }

  // Unequal lanes differ by at least 1/1560. Even behind 12:40, that's over a mark in 100 turns.
  panic("a Club Run's dials can tell any two ratios apart")
}

fn tells_apart(seen: Evidence, other: Train, run: Run) -> Bool {
  Dial.all.any(which => seen.mark(seen.built, run, which) != seen.mark(other, run, which))
}

// The builder's train agrees with every run, so it's either a rival or a match.
pub proof fn no_rival_means_a_match(played: Game) {
  claim if played.built.is_complete(played.box.level) and not is_rival(played, played.box.secret) {
    played.box.is_matched_by(played.built)
  }

  prove fits_notebook(played, played.box.secret)
}

// Judging a train by the evidence is the same as judging it by the game's own notebook.
pub proof fn the_evidence_is_enough(played: Game) {
  spec seen = Evidence.of(played)
  claim every other: Train {
    if other.is_complete(seen.level) {
      every at in 0..played.runs.size {
        seen.rules_out(seen.notes[at], other) == not agrees_with(played, other, played.runs[at])
      }
    }
  }

  claim every other: Train { admits_rival(seen, other) == is_rival(played, other) }
  claim every other: Train {
    every run: Run {
      tells_apart(seen, other, run) == read_differently(played, other, run)
    }
  }

  prove every other: Train {
    every run: Run {
      every which: Dial {
        seen.mark(other, run, which) == played.box.prediction(other, run, which)
      }
    }
  }
}

// With no idlers, more wheels can't change a ratio that a train already has.
proof fn ratios_stay(seen: Evidence, part: Train, whole: Train) {
  require seen.level.idlers == 0
    and whole.is_from(seen.tray, seen.level)
    and is_part_of(part, whole)
  claim every setting: Setting {
    every which: Dial {
      if part.ratio(seen.level, setting, which) is some(ratio) {
        whole.ratio(seen.level, setting, which) == ratio
      }
    }
  }

  prove every lane: Lane {
    if part.has_pair(lane) { whole.lane_ratio(lane) == part.lane_ratio(lane) }
  }
}

// What a rival has in common with each part of it.
proof fn parts_of_a_rival(seen: Evidence, part: Train) {
  require seen.level.idlers == 0
  claim every other: Train {
    if admits_rival(seen, other) and is_part_of(part, other) {
      seen.notes.all(note => not seen.rules_out(note, part))
        and (differs(seen, part) or not part.is_complete(seen.level))
    }
  } by {
    if admits_rival(seen, other) and is_part_of(part, other) { ratios_stay(seen, part, other) }
  }
}

// A rival's wheels for an empty lane are among those that haven't been used.
proof fn the_rest_are_unfitted(seen: Evidence, part: Train, lane: Lane) {
  require seen.level.has_lane(lane) and every peg, _ in part.wheels { peg.lane != lane }
  claim every other: Train {
    if admits_rival(seen, other) and is_part_of(part, other) {
      other.wheel(lane, :driver) is some(driver)
        and other.wheel(lane, :follower) is some(follower)
        and driver != follower
        and unfitted(seen, part).has(driver)
        and unfitted(seen, part).has(follower)
    }
  } by {
    if admits_rival(seen, other) and is_part_of(part, other) {
      is_unfitted(seen, part, other, Peg { lane, role: :driver })
      is_unfitted(seen, part, other, Peg { lane, role: :follower })
    }
  }
}

proof fn is_unfitted(seen: Evidence, part: Train, whole: Train, peg: Peg) {
  require whole.is_from(seen.tray, seen.level)
    and is_part_of(part, whole)
    and not part.wheels.has(peg)
  claim if whole.wheels.get(peg) is some(wheel) { unfitted(seen, part).has(wheel) }
}
