import ./evidence { Note }
import ./helpers { train_of }

fn evidence_for(train: Str) -> Evidence {
  Evidence { level: :club_run, tray: [], notes: [], built: train_of(:club_run, train) }
}

test "a run is found for the closest ratios, and for ones that whole turns can't tell apart" {
  (own, rival, notches) = each(
    ("12:37 13:36 39:40 15:16", "12:37 13:36 38:39 15:16", 37),
    ("24:12 20:30 32:16 15:40", "24:12 20:30 18:36 15:40", 25),
  )
  run = telling_run(evidence_for(own), train_of(:club_run, rival))
  expect run.notches == notches
}

// At a setting with no runs, a lone long run would leave the chart with many bands.
test "a setting that has runs is preferred, though a shorter run elsewhere would do" {
  measured = Setting { front: 1, rear: 1 }
  notes = [Setting {}, measured].map(setting => Note {
    run: Run { setting, notches: 1 },
    middle: 0,
    road: 0,
  })

  // Lane B differs by 1/2, so two turns at 2B part the road dials by just two full turns.
  seen = Evidence { ..evidence_for("20:30 24:12 15:40 32:16"), notes }
  expect telling_run(seen, train_of(:club_run, "20:30 24:12 15:40 27:18"))
    == Run { setting: measured, notches: 25 }
}
