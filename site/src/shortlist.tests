import ./game { Game }
import ./helpers { Sketch, game_of, lane_of }

fn listed(played: Game, lane: Str) -> Text {
  shortlist(Evidence.of(played), lane_of(lane)).map(entry => entry.to_text()).join(" ")
}

fn count_of(played: Game, lane: Str) -> Int { shortlist(Evidence.of(played), lane_of(lane)).size }

test "a front lane's shortlist is in order of ratio and then of driver, and a longer run cuts it" {
  expect listed(game_of(:club_run, "1A:1", ""), "1")
    == "12:18 16:24 20:30 24:36 15:24 20:32 12:20 18:30 18:32 20:36 16:30"
  expect listed(game_of(:club_run, "1A:1,24", ""), "1") == "12:18 16:24 20:30 24:36"
}

test "it takes other finished lanes as given, and ignores its own wheels and an unfinished lane's" {
  expect listed(game_of(:club_run, "1A:1,24", "12:18"), "A") == ""
  expect listed(game_of(:club_run, "1A:1,24", "16:24"), "A") == "20:12 30:18"
  expect listed(game_of(:club_run, "1A:1,24", "16:24 20 12:36"), "A") == "20:12 30:18"
  expect listed(game_of(:club_run, "1A:1,24", "16:24 - 30:18"), "1") == "16:24 24:36"
}

test "an idler's wheel is free, while enough small ones remain for all the idlers" {
  runs = "1A:1,24 2B:1,24"
  expect listed(game_of(:hill_climb, runs, "40:30 25:12:20 24"), "B") == "24:+:12"
  expect listed(game_of(:hill_climb, runs, "20:15 35:12:28"), "B") == ""
}

test "the final drive's shortlist needs some pairing for each unfinished rear lane" {
  expect count_of(game_of(:grand_tour, "1A:1", "34:40"), "F") == 612
  runs = "1A:1,10,96,1008 2B:1,10,96,1008 3C:1,10,96"
  expect count_of(game_of(:grand_tour, runs, "34:40"), "F") == 86
  expect listed(game_of(:grand_tour, runs, "34:40 26:25 22:15:33"), "F")
    == "31:18 31:21 31:+:21 31:+:18"
}

// A slow model, written from the rules' words, which shares no sums with the game. It keeps a
// train's finished lanes by their labels.
data Fitted { label: Text, driver: Int, follower: Int, has_idler: Bool }

fn model_pairings(played: Game, label: Str) -> List<Fitted> {
  var all = List<Fitted>()
  for driver in played.box.tray {
    for follower in played.box.tray {
      all.push(Fitted { label, driver, follower, has_idler: false })
      if played.box.level.idlers > 0 {
        all.push(Fitted { label, driver, follower, has_idler: true })
      }
    }
  }

  all
}

// Takes the wheels from the tray one by one, and the idlers last.
fn model_can_build(played: Game, lanes: [Fitted]) -> Bool {
  var left = played.box.tray.map(wheel => Int(wheel))
  for wheel in lanes.flat_map(it => [it.driver, it.follower]) {
    _ = left.remove(left.find(wheel) else return false)
  }

  for _ in lanes.filter(it => it.has_idler) {
    _ = left.remove(left.find_where(wheel => wheel <= 18) else return false)
  }

  true
}

// A run's reading, with the labels of the lanes that lead to its dial.
data Seen { path: List<Text>, notches: Int, mark: Int }

fn model_readings(played: Game, label: Str, given: [Fitted]) -> List<Seen> {
  played.runs.filter_map(run => {
    (front, rear) = (["1", "2", "3"][run.setting.front], ["A", "B", "C"][run.setting.rear])
    if label == front {
      return Seen { path: [front], notches: run.notches, mark: played.box.reading(run, :middle) }
    }

    if label != rear and label != "F" or not given.any(it => it.label == front) { return none }
    path: List<Text> = if played.box.level.has_final_drive {
      [front, rear, "F"]
    } else {
      [front, rear]
    }

    Seen { path, notches: run.notches, mark: played.box.reading(run, :road) }
  })
}

fn model_gives(lanes: [Fitted], seen: Seen, marks: Int) -> Bool {
  var top = seen.notches * marks, bottom = 12
  for lane in lanes {
    if not seen.path.has(lane.label) { continue }
    top *= if lane.has_idler { lane.driver } else { -lane.driver }
    bottom *= lane.follower
  }

  (2 * top + bottom).floor_div(2 * bottom).floor_mod(marks) == seen.mark
}

fn model_given(played: Game, label: Str) -> List<Fitted> {
  played.box.level.lanes().filter(lane => lane.label() != label).filter_map(lane => Fitted {
    label: lane.label(),
    driver: try played.built.wheel(lane, :driver),
    follower: try played.built.wheel(lane, :follower),
    has_idler: played.built.wheel(lane, :idler) is not none,
  })
}

fn model_admits(played: Game, own: Fitted) -> Bool {
  given = model_given(played, own.label)
  lanes = given + [own]
  if not model_can_build(played, lanes) { return false }
  readings = model_readings(played, own.label, given)
  missing = played.box.level.lanes()
    .map(lane => Text(lane.label()))
    .filter(label => not lanes.any(it => it.label == label))
  marks = played.box.level.marks
  for seen in readings {
    if not missing.any(label => seen.path.has(label)) and not model_gives(lanes, seen, marks) {
      return false
    }
  }

  missing.all(label => {
    shared = readings.filter(seen => seen.path.has(label))
    shared.is_empty() or model_pairings(played, label).any(other => {
      both = lanes + [other]
      shared.all(seen => model_gives(both, seen, marks)) and model_can_build(played, both)
    })
  })
}

test "a shortlist has just what a slow model admits, in order" (sketch: Sketch, choice: u8) {
  set_time_limit(120s)
  played = sketch.game()
  lanes = played.box.level.lanes()
  lane = lanes[choice % lanes.size]
  expected = model_pairings(played, lane.label())
    .filter(own => model_admits(played, own))
    .sorted_by(
      it => (
        ((if it.has_idler { 1 } else { -1 }) * it.driver * 1_000_000).floor_div(it.follower),
        it.driver,
      )
    )
  found = shortlist(Evidence.of(played), lane).map(it => Fitted {
    label: lane.label(),
    driver: it.driver,
    follower: it.follower,
    has_idler: it.has_idler,
  })

  expect found == expected
}
