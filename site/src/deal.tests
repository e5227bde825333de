import crc
import ./helpers { text_of }

test "a tray has the builder's wheels and the level's spares, all different" (
  level: Level,
  serial: u32,
) {
  box = deal(level, serial)
  expect box.secret.wheels.size == 2 * level.lanes().size + level.idlers
  expect box.tray.size == box.secret.wheels.size + level.spares
  expect Set.of(box.tray).size == box.tray.size
  expect box.tray == box.tray.sorted()
}

test "every gear of a box has its own speed, and one is fast and forward" (
  level: Level,
  serial: u32,
) {
  box = deal(level, serial)
  ratios = level.settings().map(setting => box.ratio(setting, :road))
  expect Set.of(ratios.map(ratio => ratio.abs().to_text())).size == ratios.size
  expect ratios.any(ratio => ratio.top > ratio.bottom)
}

test "each serial number has a box of its own" {
  trains = List.filled_by(20, index => text_of(:club_run, deal(:club_run, index + 1).secret))
  expect Set.of(trains).size == 20
}

// The builder's train, and then the tray's spare wheels.
fn box_text(level: Level, serial: Int) -> Text {
  box = deal(level, serial)
  spares = box.tray.filter(wheel => box.secret.peg_of(wheel) is none)
  "{text_of(level, box.secret)} + {spares.map(wheel => "{wheel}").join(" ")}"
}

fn checksum(level: Level) -> u32 {
  crc.crc32(0, List.filled_by(300, index => box_text(level, index + 1)).join("\n"))
}

// Players have met these boxes already. If one changes, mend the dealing and not these two tests.
test box_text {
  :club_run, 1           => "16:24 15:12 30:18 20:32 + 36"
  :club_run, 3           => "16:15 18:36 12:20 32:24 + 40"
  :hill_climb, 3         => "32:24 30:16:12 25:14:15 36:35 + 27 28"
  :time_trial, 3         => "36:20 40:34 24:17:26 33:32 27:16:23 + 19 22 31"
  :classic, 3            => "21:18:24 25:14:28 30:12 16:32 27:35 + 15 20"
  :grand_tour, 3         => "25:35 36:38 24:15:30 20:34 32:37 40:12:22 16:13:17 + 18 21 23"
  :grand_tour, 1_000_000 => "30:37 40:13:26 25:18:23 33:16:31 19:21 32:15 14:17 + 24 36 39"
}

test "the first 300 boxes at each level are the ones that have always been dealt" {
  expect Level.all.map(level => checksum(level))
    == [377341152, 3315015230, 464111546, 4267495055, 3750598202]
}
