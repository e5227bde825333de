test "a level has a setting for each pair of gates" {
  expect Level.club_run.settings().map(it => it.label()) == ["1A", "1B", "2A", "2B"]
  expect Level.time_trial.settings().map(it => it.label()) == ["1A", "1B", "2A", "2B", "3A", "3B"]
}

test "a level has a lane for each gate, and perhaps a final drive" {
  expect Level.time_trial.lanes().map(it => "{it.label()}").join("") == "123AB"
  expect Level.classic.lanes().map(it => "{it.label()}").join("") == "12ABF"
}

test "engaging a lane leaves the other lever alone" {
  setting = Setting { front: 1, rear: 2 }
  expect setting.engaging(:front(0)).label() == "1C"
  expect setting.engaging(:rear(0)).label() == "2A"
  expect setting.engaging(:final_drive) == setting
}

test "the dials get coarser from level to level" {
  expect Level.all.map(level => level.marks) == [60, 36, 24, 24, 12]
}
