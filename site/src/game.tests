import ./helpers { fit_builders_train, fit_train, game_of, lane_of, puzzle_of, text_of, train_of }
import ./level { Setting }

fn sample() -> Game {
  Game { serial: 1, box: puzzle_of(:club_run, "12:18 40:32 30:24 15:36", [16]) }
}

fn Game.build(edit self, text: Str) { fit_train(edit self, train_of(@box.level, text)) }

test "a run that's repeated is noted once" {
  var game = sample()
  game.record(Run { setting: Setting {}, notches: 12 })
  game.record(Run { setting: Setting {}, notches: 12 })
  game.record(Run { setting: Setting { rear: 1 }, notches: 12 })
  expect game.runs.size == 2
}

test "a wheel that isn't in the tray, or a peg that isn't in the box, is refused" {
  var game = sample()
  game.fit(Peg { lane: :front(0), role: :driver }, 20)
  game.fit(Peg { lane: :front(2), role: :driver }, 12)
  game.fit(Peg { lane: :front(0), role: :idler }, 12)
  expect game.built.wheels.is_empty()
}

test "an unfinished train can't be tried, and a wrong one counts once until it's changed" {
  var game = sample()
  game.try_lock()
  expect game.wrong_tries == 0
  game.build("12:16 40:32 30:24 15:36")
  game.try_lock()
  game.try_lock()
  expect game.wrong_tries == 1 and game.fault is not none
  game.build("12:18")
  expect game.fault is none
  game.try_lock()
  expect game.outcome == :solved and game.stars() == 2
}

test "par is the most runs that still earn a star" {
  count = each(4, 5)
  var game = sample()
  for notches in 1..=count { game.record(Run { setting: Setting {}, notches }) }
  game.build("12:18 30:24 40:32 15:36")
  game.try_lock()
  expect game.stars() == if count == 4 { 3 } else { 2 }
}

test "a forced case earns nothing, and can't be solved afterward" {
  var game = sample()
  game.build("12:18 40:32 30:24 15:36")
  game.force_open()
  game.try_lock()
  game.remove(Peg { lane: :front(0), role: :driver })
  expect game.outcome == :forced and game.stars() == 0
  expect text_of(:club_run, game.built) == "12:18 40:32 30:24 15:36"
}

test "any box that's dealt can be solved from its tray" (level: Level, serial: u32) {
  var game = Game(level, serial)
  fit_builders_train(edit game)
  game.try_lock()
  expect game.stars() == 3
}

test "each level has a par of its own" {
  (level, par) = each(
    (Level.club_run, 4),
    (Level.hill_climb, 6),
    (Level.time_trial, 9),
    (Level.classic, 8),
    (Level.grand_tour, 12),
  )
  extra_runs = each(0, 1)
  var game = Game(level, 1)
  for notches in 1..=par + extra_runs { game.record(Run { setting: Setting {}, notches }) }
  fit_builders_train(edit game)
  game.try_lock()
  expect game.stars() == 3 - extra_runs
}

test "a run that ends after the case has opened isn't noted, and can't cost a star" {
  var game = sample()
  for notches in 1..=4 { game.record(Run { setting: Setting {}, notches }) }
  game.build("12:18 40:32 30:24 15:36")
  game.try_lock()
  game.record(Run { setting: Setting {}, notches: 5 })
  expect game.runs.size == 4 and game.stars() == 3
}

fn openable(game: Game) -> Text {
  lanes = Level.grand_tour.lanes().filter(lane => game.can_open_shortlist(lane))
  lanes.map(lane => lane.label()).join(" ")
}

test "a shortlist can be opened only while a run bears on its lane, and the case is sealed" {
  expect openable(game_of(:club_run, "", "16:24")) == ""
  expect openable(game_of(:club_run, "1A:1", "16 15:12")) == "1"
  expect openable(game_of(:club_run, "1A:1 2B:1", "16:24")) == "1 2 A"
  expect openable(game_of(:grand_tour, "1A:1 3C:1", "- - 22:33")) == "1 3 C F"

  var game = game_of(:club_run, "1A:1", "")
  game.force_open()
  game.open_shortlist(:front(0))
  expect game.shortlists.is_empty()
}

test "each shortlist counts once against par, however often it's opened" {
  (lanes, spent, stars) =
    each(("1 1", "3 runs and 1 shortlist", 3), ("1 A 1", "3 runs and 2 shortlists", 2))
  var game = game_of(:club_run, "1A:1,24 2B:1", "16:24 15:12 30:18 20:32")
  for label in lanes.words() { game.open_shortlist(lane_of(label)) }
  game.try_lock()
  expect game.spent_text() == spent and game.stars() == stars
}

test "restoring brings back the wheels and the complaint, and refunds no run, shortlist or try" {
  var game = game_of(:club_run, "1A:1", "16:24 15:12 30:18 32:20")
  game.try_lock()
  earlier = game.snapshot()
  game.build("24:16")
  game.record(Run { setting: Setting {}, notches: 24 })
  game.open_shortlist(:front(0))
  game.try_lock()
  expect game.fault is some(Fault { dial: :middle, .. })

  game.play(:restore(earlier))
  expect text_of(:club_run, game.built) == "16:24 15:12 30:18 32:20" and not game.can_try()
  expect game.fault == Fault { setting: Setting { rear: 1 }, dial: :road, mistake: :too_fast }
  expect game.spent_text() == "2 runs and 1 shortlist" and game.wrong_tries == 2
}

test "a snapshot does nothing to an open case, or to another box that has the same wheels" {
  earlier = game_of(:club_run, "", "16:24").snapshot()
  var opened = Game(:club_run, 1)
  opened.force_open()
  for other in [opened, Game(:club_run, 2), Game(:hill_climb, 1)] {
    expect earlier.built.is_from(other.box.tray, other.box.level)
    var game = copy other
    game.restore(earlier)
    expect game == other
  }
}

test "an edited save gets no wheel that its tray lacks, and no complaint about a right train" {
  // This has the first box's number, but it has no 20, and the second train opens it.
  edited = Game { serial: 1, box: puzzle_of(:club_run, "12:18 15:16 30:24 32:36", [40]) }
  var first = game_of(:club_run, "", each("20:24", "12:18 15:16 30:24 32:36"))
  first.try_lock()
  var game = copy edited
  game.restore(first.snapshot())
  expect game == edited
}
