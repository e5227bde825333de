import ./helpers { train_of }

fn evidence_for(train: Str) -> Evidence {
  Evidence { level: :club_run, tray: [], notes: [], built: train_of(:club_run, train) }
}

test "a run is found for the closest ratios, and for ones that whole turns can't tell apart" {
  (own, rival, notches) = each(
    ("12:37 13:36 39:40 15:16", "12:37 13:36 38:39 15:16", 37),
    ("24:12 20:30 32:16 15:40", "24:12 20:30 18:36 15:40", 25),
  )
  run = evidence_for(own).telling_run(train_of(:club_run, rival))
  expect run.notches == notches
}
