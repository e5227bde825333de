import ./deal
import ./helpers { text_of }
import ./level { Setting }
import ./puzzle { Run }
import ./train { Peg, Train }

// A save's games can be changed only by moves, which name their box.
fn play_train(edit saved: Progress, id: BoxId, built: Train) {
  for peg, wheel in built.wheels { saved.play(id, :fit(peg, wheel)) }
}

// Fits the builder's own wheels, and tries the lock.
fn solve(edit saved: Progress, id: BoxId) {
  play_train(edit saved, id, deal.deal(id.level, id.serial).secret)
  saved.play(id, :try_lock)
}

type Act = crank | win | give_up | deal_another | catch_up
data Step { is_second_tab: Bool, is_hill_climb: Bool, act: Act }
data Model { serial: Int = 1, runs: Int = 0, is_open: Bool = false, best: Int = 0 }

test "two tabs that lag behind agree with a plain model" (steps: List<Step>) {
  levels = [Level.club_run, Level.hill_climb]
  var saved = Progress(), models = [Model {}, Model {}]

  // The number of the box that each tab last saw, at each level.
  var seen = [[1, 1], [1, 1]]
  for index, step in steps {
    (tab, at) = (if step.is_second_tab { 1 } else { 0 }, if step.is_hill_climb { 1 } else { 0 })
    id = BoxId { level: levels[at], serial: seen[tab][at] }
    edit model = models[at]
    is_in_play = id.serial == model.serial and not model.is_open
    match step.act {
      :crank => {
        saved.play(id, :record(Run { setting: Setting {}, notches: index + 1 }))
        if is_in_play { model.runs += 1 }
      }
      :win => {
        solve(edit saved, id)
        if is_in_play {
          model.is_open = true
          model.best = max(model.best, if model.runs <= [4, 6][at] { 3 } else { 2 })
        }
      }
      :give_up => {
        saved.play(id, :force_open)
        if is_in_play { model.is_open = true }
      }
      :deal_another => {
        saved.deal_after(id)
        if id.serial == model.serial and model.is_open {
          model = Model { serial: model.serial + 1, best: model.best }
        }
      }
      :catch_up => seen[tab][at] = model.serial
    }

    expect levels.map(level => model_of(saved, level)) == models
  }

  expect Progress.read(json.encode(saved)) == saved
}

fn model_of(saved: Progress, level: Level) -> Model {
  played = saved.game(level)
  Model {
    serial: played.serial,
    runs: played.runs.size,
    is_open: not played.is_sealed(),
    best: saved.stars(level),
  }
}

// Three stars at the Club Run, and two at the Hill Climb, where No. 2 has a run and a wheel.
fn sample() -> Progress {
  var saved = Progress()
  solve(edit saved, BoxId { level: :club_run, serial: 1 })
  first = BoxId { level: :hill_climb, serial: 1 }
  for notches in 1..=7 {
    saved.play(first, :record(Run { setting: Setting {}, notches }))
  }

  solve(edit saved, first)
  saved.deal_after(first)
  second = BoxId { level: :hill_climb, serial: 2 }
  saved.play(second, :record(Run { setting: Setting { rear: 1 }, notches: 77 }))
  saved.play(second, :fit(Peg { lane: :front(1), role: :driver }, 14))
  saved.visit(:hill_climb)
  saved
}

// Reads the sample back, after the only `from` in its text has been changed.
fn damaged(from: Str, to: Str) -> Progress {
  text = json.encode(sample())
  expect text.split_text(from).list().size == 2
  Progress.read(text.replace(from, to)) else panic("the whole save was ignored")
}

test "a game that breaks a rule is left out, and the rest of the save is kept" {
  (from, to) = each(
    (`"sealed"`, `"solved"`),
    (`"serial":2`, `"serial":0`),
    (`"serial":2`, `"serial":1000000000001`),
    (`"notches":77`, `"notches":0`),
    (`"rear":1},"notches":77`, `"rear":2},"notches":77`),
    (`"driver"},14]`, `"driver"},13]`),
    (`"driver"},14]`, `"driver"},14],[{"lane":{"rear":0},"role":"driver"},14]`),
    (`"driver"},14]`, `"idler"},20]`),
    (`"driver"},14]`, `"driver"},14.5]`),
    (`"notches":77}],"shortlists":[]`, `"notches":77}],"shortlists":[{"rear":2}]`),
    (`21,27,28,`, `21,28,`),
    (`["hill_climb",{`, `["classic",{`),
    (`["hill_climb",{`, `["sprint",{`),
  )
  var expected = sample()
  _ = expected.games.swap_remove(:hill_climb)
  expect damaged(from, to) == expected
}

test "damage to one level's stars, to the last level or to a whole list spoils nothing else" {
  whole = sample()
  expect damaged(`["hill_climb",2]`, `["hill_climb",4]`)
    == Progress { ..whole, best: Map.of([Level.club_run], level => (level, 3)) }
  expect damaged(`"last_level":"hill_climb"`, `"last_level":7`)
    == Progress { ..whole, last_level: :club_run }
  expect damaged(`"games":`, `"games":null,"other":`) == Progress { ..whole, games: Map() }
}

test "text that isn't a save at all can't be read" {
  expect Progress.read(each("", "[]", "7", `{"games":[`)) is none
}

// The page wrote this before it had shortlists.
const older_save =
  `{"games":[["club_run",{"serial":2,"box":{"level":"club_run","secret":{"wheels":[`
    + `[{"lane":{"front":0},"role":"driver"},18],[{"lane":{"front":0},"role":"follower"},36],`
    + `[{"lane":{"front":1},"role":"driver"},12],[{"lane":{"front":1},"role":"follower"},16],`
    + `[{"lane":{"rear":0},"role":"driver"},32],[{"lane":{"rear":0},"role":"follower"},20],`
    + `[{"lane":{"rear":1},"role":"driver"},24],[{"lane":{"rear":1},"role":"follower"},40]]},`
    + `"tray":[12,15,16,18,20,24,32,36,40]},"runs":[{"setting":{"front":0,"rear":0},"notches":12}],`
    + `"built":{"wheels":[[{"lane":{"front":0},"role":"driver"},18],`
    + `[{"lane":{"front":0},"role":"follower"},36]]},"wrong_tries":0,"outcome":"sealed"}]],`
    + `"best":[["club_run",3]],"last_level":"club_run"}`

test "a save from before shortlists keeps its runs, wheels and stars, and has none open" {
  saved = Progress.read(older_save) else panic("the whole save was ignored")
  played = saved.game(:club_run)
  expect played.serial == 2 and played.runs == [Run { setting: Setting {}, notches: 12 }]
  expect text_of(:club_run, played.built) == "18:36 - - -"
  expect saved.stars(:club_run) == 3 and played.shortlists.is_empty()
}

// The text with each of its numbers in turn replaced.
fn with_each_number_as(text: Str, number: Str) -> List<Text> {
  digits = ascii_set("0123456789")
  var changed = List<Text>(), at = 0
  while text.bytes[at..].find_in(digits) is some(offset) {
    start = at + offset
    at = text.bytes.skip(start, digits)
    changed.push("{text[..start]}{number}{text[at..]}")
  }

  changed
}

test "whatever any one number in a save has become, every level can still be played on" {
  number = each("-1", "0", "72057594037927936", "9223372036854775807")
  texts = with_each_number_as(json.encode(sample()), number)
  expect texts.size > 50
  for text in texts {
    var saved = Progress.read(text) else panic("the whole save was ignored")
    for level in [Level.club_run, Level.hill_climb] {
      played = copy saved.game(level)
      id = played.box_id()
      saved.play(id, :record(Run { setting: Setting {}, notches: 1200 }))
      play_train(edit saved, id, played.box.secret)

      // Exchanging a lane's wheels makes a wrong train.
      follower = played.box.secret.wheel(:front(0), :follower) else panic("the train is finished")
      saved.play(id, :fit(Peg { lane: :front(0), role: :driver }, follower))
      saved.play(id, :try_lock)
      expect not played.is_sealed() or saved.game(level).wrong_tries == played.wrong_tries + 1
      saved.play(id, :force_open)
      saved.deal_after(id)
      expect saved.game(level) == game.Game(level, id.serial + 1)
    }
  }
}
