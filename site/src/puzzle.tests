import ./helpers { puzzle_of, train_of }

fn sample() -> Puzzle {
  puzzle_of(:hill_climb, "12:18 40:13:32 30:24 15:14:36", [16, 20, 25])
}

fn fault_text(built: Str) -> Text {
  fault = sample().fault_in(train_of(:hill_climb, built)) else return "opens"
  "{fault.setting.label()} {fault.dial.name} {fault.mistake.name}"
}

test "the dials read where the shafts stopped" {
  // On 36 marks, −2/3 of 2½ turns leaves 1/3 of a turn, and 5/6 of them leaves 1/12.
  run = Run { setting: Setting {}, notches: 30 }
  expect sample().reading(run, :middle) == 12 and sample().reading(run, :road) == 3
}

test "a train's own dials are worked out as far as its drive reaches" {
  run = Run { setting: Setting {}, notches: 3 }
  built = train_of(:hill_climb, "20:14:40")
  expect sample().prediction(built, run, :middle) == 5
  expect sample().prediction(built, run, :road) is none
}

test "any train with the same ratios and directions opens the case" {
  expect fault_text("12:18 40:13:32 30:24 15:14:36") == "opens"
  expect fault_text("16:24 25:18:20 40:32 15:12:36") == "opens"
}

test "a wrong train is told where it differs, and how" {
  expect fault_text("12:16:18 40:13:32 30:24 15:14:36") == "1A middle wrong_way"
  expect fault_text("12:16 40:13:32 30:24 15:14:36") == "1A middle too_fast"
  expect fault_text("12:18 40:13:32 30:25 15:14:36") == "1A road too_slow"
  expect fault_text("12:18 40:13:32 30:24 16:14:36") == "1B road too_fast"
  expect fault_text("12:18 - 30:24 15:14:36") == "2A middle stands_still"
}

test "getting the road wheel right isn't enough if the middle shaft is wrong" {
  expect fault_text("12:13:18 40:32 30:14:24 15:36") == "1A middle wrong_way"
}

test "the lock names a fault at the middle dial before any at the road dial" {
  expect fault_text("12:18 40:13:25 30:20 15:14:36") == "2A middle too_fast"
}

test "a train that's unfinished or too fast isn't sealed" {
  expect Puzzle.seal(:club_run, train_of(:club_run, "12:18 40:32 30:24 15"), []) is none
  expect Puzzle.seal(:club_run, train_of(:club_run, "40:12 18:32 30:16 15:36"), []) is none
}

test "a train with a wheel on a peg that the level lacks isn't sealed" {
  expect Puzzle.seal(:hill_climb, train_of(:hill_climb, "12:14:18 40:32 30:24 15:36"), [])
    is not none
  expect Puzzle.seal(:club_run, train_of(:club_run, "12:14:18 40:32 30:24 15:36"), []) is none
}

test "a dial at just five times the crank's speed is too fast, in either direction" {
  expect Puzzle.seal(:hill_climb, train_of(:hill_climb, "39:16 12:18 30:15 14:28"), []) is not none
  too_fast = each("40:16 12:18 30:15 14:28", "40:13:16 12:18 30:15 14:28")
  expect Puzzle.seal(:hill_climb, train_of(:hill_climb, too_fast), []) is none
}
