import ./helpers { Sketch, game_of, lane_of, text_of, train_of }

fn pairing_of(text: Str) -> Pairing {
  Pairing.of(train_of(:club_run, text), :front(0)) else panic("that's no pairing")
}

// The first Hill Climb's small wheels are 12, 15 and 16. Any small wheel in `entry` means an idler.
fn after_picking(train: Str, lane: Str, entry: Str) -> Text {
  var played = game_of(:hill_climb, "", train)
  played.fit_lane(lane_of(lane), pairing_of(entry))
  text_of(:hill_climb, played.built)
}

test "an entry takes wheels from an unfinished lane and from an idler, which gets another" {
  expect after_picking("40:30 25:12:20 24", "B", "24:18:12") == "40:30 25:15:20 - 24:16:12"
}

test "an entry replaces the whole lane, which keeps an idler's wheel if it can" {
  expect after_picking("25:16:20", "1", "20:25") == "20:25 - - -"
  expect after_picking("25:16:20", "1", "30:18:24") == "30:16:24 - - -"
  expect after_picking("25:12:20", "1", "12:18:25") == "12:15:25 - - -"
}

test "an idler's wheel comes from an unfinished lane only if the tray has none" {
  expect after_picking("- 12 15", "1", "30:18:24") == "30:16:24 12 15 -"
  expect after_picking("- 12 15 16", "1", "30:18:24") == "30:12:24 - 15 16"
}

test "an unfinished lane's idler is replaced only with a wheel that's left over" {
  (entry, expected) = each(("12:30", "12:30 25:15 - -"), ("12:18:15", "12:16:15 25 - -"))
  var played = game_of(:hill_climb, "", "- 25:12:20")
  played.remove(Peg { lane: :front(1), role: :follower })
  played.fit_lane(:front(0), pairing_of(entry))
  expect text_of(:hill_climb, played.built) == expected
}

test "an entry that can't be built along with the finished lanes does nothing" {
  (lane, entry) = each(("B", "24:18:12"), ("B", "20:24"), ("B", "24:13"), ("C", "24:30"))
  expect after_picking("20:15 35:12:28", lane, entry) == "20:15 35:12:28 - -"
}

test "picking an entry clears the lock's complaint, unless it's the one that's fitted" {
  var played = game_of(:club_run, "", "24:16 15:12 30:18 20:32")
  played.try_lock()
  played.fit_lane(:front(0), pairing_of("24:16"))
  expect played.fault is not none
  played.fit_lane(:front(0), pairing_of("24:36"))
  expect played.fault is none
}

test "whatever can be built can be picked, and other finished lanes keep their ratios" (
  sketch: Sketch,
  choice: u8,
) {
  set_time_limit(120s)
  before = sketch.game()
  level = before.box.level
  lane = level.lanes()[choice % level.lanes().size]
  for entry in Stock.left_for(lane, before.built, before.box.tray, level).pairings() {
    var after = copy before
    after.fit_lane(lane, entry)
    expect Pairing.of(after.built, lane) == entry
    for other in level.lanes().filter(it => it != lane) {
      expect after.built.lane_ratio(other) == before.built.lane_ratio(other)
    }

    // Any other wheel that has moved was needed in a finished lane.
    for peg, wheel in before.built.wheels {
      if peg.lane == lane or after.built.wheels.get(peg) == wheel { continue }
      expect after.built.peg_of(wheel) is some(now) and after.built.has_pair(now.lane)
    }
  }
}
