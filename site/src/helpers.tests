// Trains, boxes and games for the tests of the rules. The page's helpers are in player.tests.
import random
import ./dial { Notches }
import ./game { Game }
import ./level { Lane, Level, Setting }
import ./puzzle { Puzzle, Run }
import ./train { Peg, Role, Teeth, Train }

// Builds a train from text such as "12:18 20:14:30", which lists the level's lanes in order. A lane
// is written as driver:follower or driver:idler:follower, and an empty one as "-".
pub fn train_of(level: Level, text: Str) -> Train {
  var built = Train()
  for index, word in text.words().list() {
    if word == "-" { continue }
    sizes = word.split(':').list()
    roles: List<Role> = if sizes.size == 3 {
      [:driver, :idler, :follower]
    } else {
      [:driver, :follower]
    }

    for at, size in sizes {
      wheel = Teeth.of(size.to_int() else 0) else panic("that's no size for a wheel")
      built.fit(Peg { lane: level.lanes()[index], role: roles[at] }, wheel)
    }
  }

  built
}

// The reverse of train_of.
pub fn text_of(level: Level, built: Train) -> Text {
  level.lanes().map(lane => lane_text(built, lane)).join(" ")
}

fn lane_text(built: Train, lane: Lane) -> Text {
  sizes = Role.all.filter_map(role => built.wheel(lane, role)).map(wheel => "{wheel}")
  if sizes.is_empty() { "-" } else { sizes.join(":") }
}

pub fn puzzle_of(level: Level, text: Str, spares: [Teeth]) -> Puzzle {
  Puzzle.seal(level, train_of(level, text), spares) else panic("that train can't be sealed")
}

pub fn lane_of(label: Str) -> Lane {
  Level.grand_tour.lanes().first_where(lane => lane.label() == label) else panic("no such lane")
}

pub fn setting_of(label: Str) -> Setting {
  Level.grand_tour.settings().first_where(it => it.label() == label) else panic("no such setting")
}

pub fn fit_train(edit played: Game, built: Train) {
  for peg, wheel in built.wheels { played.fit(peg, wheel) }
}

pub fn fit_builders_train(edit played: Game) { fit_train(edit played, copy played.box.secret) }

// A game after runs such as "1A:1,24 2B:1", which are in twelfths of a turn.
pub fn game_of(level: Level, runs: Str, train: Str, serial: Int = 1) -> Game {
  var played = Game(level, serial)
  for word in runs.words() {
    (label, amounts) = word.cut(':')
    setting = setting_of(label)
    if not level.allows(setting) { panic("this level has no such setting") }
    for amount in (amounts else "").split(',') {
      notches = Notches.of(amount.to_int() else 0) else panic("the crank can't turn that far")
      played.record(Run { setting, notches })
    }
  }

  fit_train(edit played, train_of(level, train))
  played
}

// A drawn game. The bench starts with the builder's train, loses some lanes, and then has wheels
// moved or taken off, so that its lanes are a mix of right, wrong, unfinished and empty.
pub data Sketch { level: Level, seed: u32 }

pub fn Sketch.game(self) -> Game {
  var rng = random.new(@seed), played = Game(@level, 1 + rng.below(50))
  (settings, pegs, tray) = (@level.settings(), train.pegs(@level), copy played.box.tray)
  amounts: List<Notches> = [1, 1, 2, 10, 24, 96, 1008, 1199]
  for _ in 0..=rng.below(8) {
    setting = settings[rng.below(settings.size)]
    played.record(Run { setting, notches: amounts[rng.below(amounts.size)] })
  }

  kept = @level.lanes().filter(_ => rng.below(3) > 0)
  for peg, wheel in copy played.box.secret.wheels {
    if kept.has(peg.lane) { played.fit(peg, wheel) }
  }

  for _ in 0..rng.below(4) {
    played.fit(pegs[rng.below(pegs.size)], tray[rng.below(tray.size)])
  }

  for _ in 0..rng.below(3) { played.remove(pegs[rng.below(pegs.size)]) }
  played
}
