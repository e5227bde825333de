import ./deal
import ./level { Setting }
import ./puzzle { Run }

// Fits the builder's own wheels, and tries the lock.
pub fn solve(edit saved: Progress, id: BoxId) {
  for peg, wheel in deal.deal(id.level, id.serial).secret.wheels {
    saved.play(id, :fit(peg, wheel))
  }

  saved.play(id, :try_lock)
}

type Act = crank | win | give_up | deal_another | catch_up
data Step { is_second_tab: Bool, is_hill_climb: Bool, act: Act }
data Model { serial: Int = 1, runs: Int = 0, is_open: Bool = false, best: Int = 0 }

test "two tabs that lag behind agree with a plain model" (steps: List<Step>) {
  levels = [Level.club_run, Level.hill_climb]
  var saved = Progress(), models = [Model {}, Model {}]

  // The number of the box that each tab last saw, at each level.
  var seen = [[1, 1], [1, 1]]
  for index, step in steps {
    (tab, at) = (if step.is_second_tab { 1 } else { 0 }, if step.is_hill_climb { 1 } else { 0 })
    id = BoxId { level: levels[at], serial: seen[tab][at] }
    edit model = models[at]
    is_in_play = id.serial == model.serial and not model.is_open
    match step.act {
      :crank => {
        saved.play(id, :record(Run { setting: Setting {}, notches: index + 1 }))
        if is_in_play { model.runs += 1 }
      }
      :win => {
        solve(edit saved, id)
        if is_in_play {
          model.is_open = true
          model.best = max(model.best, if model.runs <= [4, 6][at] { 3 } else { 2 })
        }
      }
      :give_up => {
        saved.play(id, :force_open)
        if is_in_play { model.is_open = true }
      }
      :deal_another => {
        saved.deal_after(id)
        if id.serial == model.serial and model.is_open {
          model = Model { serial: model.serial + 1, best: model.best }
        }
      }
      :catch_up => seen[tab][at] = model.serial
    }

    expect levels.map(level => model_of(saved, level)) == models
  }
}

fn model_of(saved: Progress, level: Level) -> Model {
  played = saved.game(level)
  Model {
    serial: played.serial,
    runs: played.runs.size,
    is_open: not played.is_sealed(),
    best: saved.stars(level),
  }
}
