import test_tabs { css, open_tab }
import ./dial { Notches, amount_text }
import ./helpers { fit_builders_train, game_of, setting_of, train_of }
import ./level { Level }
import ./player { advises, awards, build, crank, go_to, notes, set_levers }
import ./puzzle { Run }
import ./train { Peg, Teeth }

fn suggests_lock(words: Str) -> Bool { words.lower_ascii().contains("try the lock") }

fn named_run(words: Str) -> Run? {
  setting = try Level.club_run.settings().first_where(it => words.contains(" at {it.label()}"))
  for notches in 1..=1200 {
    if words.contains("Try {amount_text(notches)} at ") { return Run { setting, notches } }
  }

  none
}

fn tells_apart(played: Game, run: Run, other: Str) -> Bool {
  Dial.all.any(
    which => played.box.prediction(played.built, run, which)
      != played.box.prediction(train_of(:club_run, other), run, which)
  )
}

test "while other wheels fit, the coach names a run that tells them apart, whichever is right" {
  (wrong, right) = ("16:24 36:32 30:18 15:20", "16:24 15:12 30:18 20:32")
  (fitted, other) = each((wrong, right), (right, wrong))
  played = game_of(:club_run, "1A:1,12 2B:1", fitted)
  words = advice(played, setting_of("1A"))
  expect not suggests_lock(words) and words.contains("other wheels fit too")
  expect named_run(words) is some(run) and tells_apart(played, run, other)
}

test "the coach names the levers of the earliest run that disagrees" {
  runs = each("1A:1,12 2B:1,24", "1A:1,12 2B:1,24 1B:12")
  played = game_of(:club_run, runs, "16:24 36:32 30:18 15:20")
  words = advice(played, setting_of("1A"))
  expect not suggests_lock(words) and words.contains("disagrees with a run at 2B")
}

test "with no rival the coach suggests the lock at every setting, though equal wheels would do" {
  var played = game_of(:club_run, "1A:1,12 2B:1,24", "24:36 15:12 30:18 20:32")
  expect suggests_lock(advice(played, setting_of(each("1A", "1B", "2A", "2B"))))
  played.try_lock()
  expect played.stars() == 3
}

test "the coach looks to another setting if no run at this one tells a rival apart" {
  var played = game_of(:club_run, "1A:1,12 2B:1,12", "20:18 24:30 36:32 40:12", serial: 118)
  rival = "36:32 24:30 20:18 40:12"
  words = advice(played, setting_of("2B"))
  expect not suggests_lock(words)
  expect named_run(words) is some(run)
    and run.setting != setting_of("2B")
    and tells_apart(played, run, rival)

  longer = Run { setting: setting_of("1A"), notches: 24 }
  played.record(longer)
  expect played.box.reading(longer, :middle) == 47
  expect played.box.prediction(train_of(:club_run, rival), longer, :middle) == 45
  expect suggests_lock(advice(played, setting_of("2B")))
}

test "the coach asks for two turns, which are enough in each of the first 300 boxes" {
  expect advice(game_of(:club_run, "1A:1", ""), setting_of("1A")).contains("Try two turns")
  for serial in 1..=300 {
    var played = game_of(:club_run, "1A:1,24 2B:1,24", "", serial: serial)
    fit_builders_train(edit played)
    expect suggests_lock(advice(played, setting_of("2B")))
  }
}

test "with every lane measured, the coach names a lane that's still to fit" {
  played = game_of(:club_run, "1A:1,12 2B:1,24", "16:24 - 30:18")
  words = advice(played, setting_of("1A"))
  expect words.contains("lane 2 is still to fit") and not words.contains("measure")
  expect words.contains("Move the levers to 2B")
}

test "once every lane has a run, the coach asks for none at a setting that has none" {
  played = game_of(:club_run, "1A:1,24 2B:1,24", "16:24 15:12")
  expect advice(played, setting_of("2A"))
    == "Lane A is still to fit. Move the levers to 1A, where you have its readings."
}

test "the coach's later steps don't say that the train fits at a setting with no runs" {
  setting = setting_of(each("1B", "2A"))
  var played = game_of(:club_run, "1A:1,12 2B:1", "16:24 36:32 30:18 15:20")
  expect advice(played, setting).contains("other wheels fit too. Try 2 turns at 2B")
  played.record(Run { setting: setting_of("2B"), notches: 24 })
  expect advice(played, setting).starts_with("Your train disagrees with a run at 2B.")
  played.try_lock()
  expect advice(played, setting).starts_with("The lock holds. Look again at 2A")
}

test "with just one lane unmeasured, the coach names it" {
  (second, train, words) = each(
    ("2A", "16:24 15:12 30:18", "Your train fits at 2A. Move the levers to 2B, to measure lane B."),
    (
      "1B",
      "16:24 - 30:18 20:32",
      "Your train fits at 1B. Move the levers to 2B, to measure lane 2.",
    ),
  )
  played = game_of(:club_run, "1A:1,24 {second}:1,24", train)
  expect advice(played, setting_of(second)) == words
  expect advice(played, setting_of("2B")).starts_with("There are no readings at 2B yet.")
}

table Amount | notches: Notches {
  smallest   | 1
  short      | 12
  double     | 24
  long       | 144
}

data Turn { is_lane_2: Bool, is_lane_b: Bool, amount: Amount }

fn Turn.run(self) -> Run {
  setting = Setting { front: if @is_lane_2 { 1 } else { 0 }, rear: if @is_lane_b { 1 } else { 0 } }
  Run { setting, notches: @amount.notches }
}

// The builder's train is on the bench, perhaps with the wheels of one lane exchanged.
fn game_after(serial: Int, turns: [Turn], spoiled: u8) -> Game {
  var played = Game(:club_run, serial)
  for turn in turns { played.record(turn.run()) }
  fit_builders_train(edit played)
  if played.box.level.lanes().get(spoiled % 5) is some(lane) {
    follower = played.built.wheel(lane, :follower) else panic("the train is finished")
    played.fit(Peg { lane, role: :driver }, follower)
  }

  played
}

test "the coach only suggests a step that can be taken, and can help" (
  serial: u8,
  turns: [Turn; 8],
  count: u8,
  spoiled: u8,
  is_tried: Bool,
  emptied: [u8; 2],
) {
  var played = game_after(serial, turns[..count % 9], spoiled)
  for at in emptied {
    if train.pegs(:club_run).get(at % 24) is some(peg) { played.remove(peg) }
  }

  if is_tried { played.try_lock() }
  if not played.is_sealed() { return }
  unmeasured =
    played.box.level.lanes().filter(lane => played.runs.all(run => not run.setting.engages(lane)))
  is_all_measured = unmeasured.is_empty()
  for setting in played.box.level.settings() {
    words = advice(played, setting)
    if words.contains("try the lock") { expect played.can_try() and is_all_measured }
    if words.contains("smaller turn") { expect not played.runs.has(Run { setting, notches: 1 }) }
    has_runs = played.runs.any(run => run.setting == setting)
    if words.contains("no readings") { expect not has_runs and not is_all_measured }
    if words.contains("fits at") or words.contains("fits here") { expect has_runs }
    if words.contains("Move both levers") { expect unmeasured.size == 2 }
    if words.contains("to measure lane") {
      expect unmeasured[..] is [lane] and words.ends_with("lane {lane.label()}.")
    }

    if words.contains("still to fit") {
      expect played.box.level.lanes().any(
        lane => words.contains(" {lane.label()} is still to fit")
          and not played.built.has_pair(lane)
          and played.runs.any(
            run => run.setting.engages(lane) and words.contains("to {run.setting.label()}")
          )
      )
    }
  }
}

// A slow model of a Club Run, which shares no sums with the game. A train is its eight wheels, with
// each lane's driver before its follower.
type Wheels = [Int; 8]

fn model_ratios(wheels: Wheels, setting: Setting) -> [(Int, Int); 2] {
  (front, rear) = (2 * setting.front, 4 + 2 * setting.rear)
  [
    (-wheels[front], wheels[front + 1]),
    (wheels[front] * wheels[rear], wheels[front + 1] * wheels[rear + 1]),
  ]
}

fn model_mark(ratio: (Int, Int), notches: Int) -> Int {
  (10 * ratio.0 * notches + ratio.1).floor_div(2 * ratio.1).floor_mod(60)
}

fn model_dials(wheels: Wheels, run: Run) -> (Int, Int) {
  ratios = model_ratios(wheels, run.setting)
  (model_mark(ratios[0], run.notches), model_mark(ratios[1], run.notches))
}

fn model_differs(a: Wheels, b: Wheels) -> Bool {
  [0, 2, 4, 6].any(at => a[at] * b[at + 1] != b[at] * a[at + 1])
}

// Tries all 362,880 ways to finish a train from the tray.
fn model_fitting(played: Game) -> List<Wheels> {
  seen = played.runs.map(
    run => (run, (played.box.reading(run, :middle), played.box.reading(run, :road)))
  )
  var found = List<Wheels>(), order = played.box.tray.map(wheel => Int(wheel))
  arrange(edit order, 0, seen, edit found)
  found
}

fn arrange(
  edit order: List<Int>,
  placed: Int,
  seen: [(Run, (Int, Int))],
  edit found: List<Wheels>,
) {
  if placed == 8 {
    wheels = [order[0], order[1], order[2], order[3], order[4], order[5], order[6], order[7]]
    if seen.all(((run, dials)) => model_dials(wheels, run) == dials) { found.push(wheels) }
    return
  }

  for next in placed..order.size {
    order.swap(placed, next)
    arrange(edit order, placed + 1, seen, edit found)
    order.swap(placed, next)
  }
}

fn fit_all(edit played: Game, wheels: Wheels) {
  for at, peg in train.pegs(:club_run) {
    played.fit(peg, Teeth.of(wheels[at]) else panic("that's no size for a wheel"))
  }
}

// The player measures every lane, fits any train that agrees so far, and perhaps makes more runs.
test "the coach suggests the lock just when a search of every train finds no rival" (
  serial: u16,
  first: Turn,
  before: [Turn; 3],
  after: [Turn; 3],
  counts: (u8, u8),
  choice: u16,
) {
  set_time_limit(120s)
  var played = Game(:club_run, serial)
  opposite = Turn {
    is_lane_2: not first.is_lane_2,
    is_lane_b: not first.is_lane_b,
    amount: :smallest,
  }

  for turn in [first, opposite] + before[..counts.0 % 4] { played.record(turn.run()) }
  candidates = model_fitting(played)
  own = candidates[choice % candidates.size]
  fit_all(edit played, own)
  for turn in after[..counts.1 % 4] { played.record(turn.run()) }

  fitting = model_fitting(played)
  rivals = fitting.filter(other => model_differs(own, other))
  upset = played.runs.first_where(run => model_dials(own, run) != model_dials(fitting[0], run))
  var tried = copy played
  tried.try_lock()
  for setting in played.box.level.settings() {
    words = advice(played, setting)
    if suggests_lock(words) { expect tried.outcome == :solved }
    expect suggests_lock(words) == (upset is none and rivals.is_empty())
    if words.contains("disagrees") {
      expect upset is some(run) and words.contains("a run at {run.setting.label()}")
    }

    if words.contains("other wheels") {
      expect upset is none
        and named_run(words) is some(run)
        and played.runs.any(made => made.setting == run.setting)
        and rivals.any(rival => model_dials(rival, run) != model_dials(own, run))
    }
  }
}

test "following the advice solves the first box within par" with test_tabs {
  tab = open_tab("/")
  expect advises(tab, "Turn the crank, read the dials")
  crank(tab, 1)
  expect advises(tab, "A smaller turn will show which")
  crank(tab, 0, twelfths: 1)
  expect advises(tab, "Fit lane 1 to match the middle dial")
  build(tab, "16:24")
  expect advises(tab, "Choose a peg in lane A")
  expect tab.texts(css(".strip .remainder b")) == ["−1.688 to −1.662"]
  build(tab, "- - 30:18")
  expect advises(tab, "Move both levers")

  set_levers(tab, "2B")
  expect advises(tab, "no readings at 2B")
  crank(tab, 0, twelfths: 1)
  expect advises(tab, "Try two turns")
  crank(tab, 2)
  build(tab, "- 15:12 - 20:32")
  expect advises(tab, "try the lock")
  tab.click("Try the lock")
  expect awards(tab).size == 3
}

test "the advice holds a player back from the lock until no other wheels fit" with test_tabs {
  tab = open_tab("/")
  crank(tab, 0, twelfths: 1)
  crank(tab, 1)
  build(tab, "16:24 36:32 30:18 15:20")
  crank(tab, 0, twelfths: 1)
  set_levers(tab, "1A")
  expect advises(tab, "other wheels fit too. Try 2 turns at 2B")

  set_levers(tab, "2B")
  crank(tab, 2)
  expect notes(tab)[0] == "4 | 2B | 2 | 30 yours 45 | 34 yours 41"
  set_levers(tab, "1A")
  expect advises(tab, "disagrees with a run at 2B")

  for wheel in [16, 24, 36, 32, 15, 20] { tab.click("{wheel} teeth") }
  build(tab, "24:36 15:12 - 20:32")
  for setting in ["1A", "1B", "2A", "2B"] {
    set_levers(tab, setting)
    expect advises(tab, "try the lock")
  }

  tab.click("Try the lock")
  expect awards(tab).size == 3
}

test "the advice doesn't send a player to the lock with two lanes unmeasured" with test_tabs {
  tab = open_tab("/")
  crank(tab, 1)
  crank(tab, 0, twelfths: 1)
  build(tab, "16:24 12:15 30:18 20:32")
  set_levers(tab, "1A")
  expect advises(tab, "Move both levers")
}

test "the advice doesn't send a player back to a lock that has just held" with test_tabs {
  tab = open_tab("/")
  crank(tab, 1)
  crank(tab, 0, twelfths: 1)
  build(tab, "16:24 12:15 30:18 20:32")
  crank(tab, 1)
  tab.click("Try the lock")
  tab.click("Front lever 1")
  expect advises(tab, "the lock holds. Look again at 2A")
}

test "the advice doesn't ask for a smaller turn after the smallest" with test_tabs {
  tab = open_tab("/")
  crank(tab, 12)
  expect advises(tab, "A smaller turn will show which")
  crank(tab, 0, twelfths: 1)
  expect advises(tab, "A turn in between will show which")
}

test "each later level has its own introduction, which a run doesn't change" with test_tabs {
  (level, opening) = each(
    (Level.hill_climb, "Some lanes now hide an idler"),
    (Level.time_trial, "There's a third front lane"),
    (Level.classic, "A final drive is always in gear"),
    (Level.grand_tour, "This is the builder's masterpiece"),
  )
  tab = open_tab("/")
  go_to(tab, level)
  line = tab.texts(css(".advice"))
  expect line[0].starts_with(opening)
  crank(tab, 1)
  expect notes(tab).size == 1 and tab.texts(css(".advice")) == line
}
