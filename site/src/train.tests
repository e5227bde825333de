import ./helpers { text_of, train_of }

fn ratios(level: Level, built: Train, dial: Dial) -> Text {
  level.settings().map(setting => built.ratio(level, setting, dial)?.to_text() else "?").join(" ")
}

test "ratios multiply along the engaged lanes, and an idler only reverses one" {
  built = train_of(:hill_climb, "12:18 40:13:32 30:20 15:14:36")
  expect ratios(:hill_climb, built, :middle) == "−2/3 −2/3 5/4 5/4"
  expect ratios(:hill_climb, built, :road) == "1 −5/18 −15/8 25/48"
}

test "a final drive comes after the middle dial, and is in every setting" {
  built = train_of(:classic, "12:18 40:13:32 30:20 15:14:36 38:19")
  expect ratios(:classic, built, :middle) == "−2/3 −2/3 5/4 5/4"
  expect ratios(:classic, built, :road) == "−2 5/9 15/4 −25/24"
}

test "the drive stops at a lane that lacks a wheel" {
  built = train_of(:club_run, "12:18 40 - 15:36")
  expect ratios(:club_run, built, :middle) == "−2/3 −2/3 ? ?"
  expect ratios(:club_run, built, :road) == "? 5/18 ? ?"
  expect not built.is_complete(:club_run)
}

test "moving a wheel to a full peg exchanges the two" {
  var built = train_of(:club_run, "12:18 40:32")
  built.fit(Peg { lane: :front(1), role: :follower }, 12)
  expect text_of(:club_run, built) == "32:18 40:12 - -"
}

test "a displaced wheel that's too large for an idler's peg comes off" {
  var built = train_of(:hill_climb, "30:12:20")
  built.fit(Peg { lane: :front(0), role: :driver }, 12)
  expect text_of(:hill_climb, built) == "12:20 - - -"
}

test "fitting a wheel where it already is changes nothing" {
  var built = train_of(:club_run, "12:18")
  built.fit(Peg { lane: :front(0), role: :driver }, 12)
  expect text_of(:club_run, built) == "12:18 - - -"
}

test "the bench has each of a level's pegs once, and no others" (level: Level, peg: Peg) {
  expect pegs(level).count(other => other == peg) == if peg.is_in(level) { 1 } else { 0 }
}
