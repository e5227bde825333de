import ./helpers { text_of }

test "a tray has the builder's wheels and the level's spares, all different" (
  level: Level,
  serial: u32,
) {
  box = deal(level, serial)
  expect box.secret.wheels.size == 2 * level.lanes().size + level.idlers
  expect box.tray.size == box.secret.wheels.size + level.spares
  expect Set.of(box.tray).size == box.tray.size
  expect box.tray == box.tray.sorted()
}

test "every gear of a box has its own speed, and one is fast and forward" (
  level: Level,
  serial: u32,
) {
  box = deal(level, serial)
  ratios = level.settings().map(setting => box.ratio(setting, :road))
  expect Set.of(ratios.map(ratio => ratio.abs().to_text())).size == ratios.size
  expect ratios.any(ratio => ratio.top > ratio.bottom)
}

test "each serial number has a box of its own" {
  trains = List.filled_by(20, index => text_of(:club_run, deal(:club_run, index + 1).secret))
  expect Set.of(trains).size == 20
}
