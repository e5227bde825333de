import ./puzzle { Run }
import ./train { Peg }
import ./dial

table Amount | notches: dial.Notches {
  smallest   | 1
  short      | 12
  long       | 144
}

data Turn { is_lane_2: Bool, is_lane_b: Bool, amount: Amount }

// The builder's train is on the bench, perhaps with the wheels of one lane exchanged.
fn game_after(serial: Int, turns: [Turn], spoiled: u8) -> Game {
  var played = Game(:club_run, serial)
  for turn in turns {
    setting = Setting {
      front: if turn.is_lane_2 { 1 } else { 0 },
      rear: if turn.is_lane_b { 1 } else { 0 },
    }

    played.record(Run { setting, notches: turn.amount.notches })
  }

  for peg, wheel in copy played.box.secret.wheels { played.fit(peg, wheel) }
  if played.box.level.lanes().get(spoiled % 5) is some(lane) {
    follower = played.built.wheel(lane, :follower) else panic("the train is finished")
    played.fit(Peg { lane, role: :driver }, follower)
  }

  played
}

test "the coach only suggests a step that can be taken, and can help" (
  serial: u8,
  turns: [Turn; 8],
  count: u8,
  spoiled: u8,
  is_tried: Bool,
) {
  var played = game_after(serial, turns[..count % 9], spoiled)
  if is_tried { played.try_lock() }
  if not played.is_sealed() { return }
  is_all_measured =
    played.box.level.lanes().all(lane => played.runs.any(run => run.setting.engages(lane)))
  for setting in played.box.level.settings() {
    words = advice(played, setting)
    if words.contains("try the lock") { expect played.can_try() and is_all_measured }
    if words.contains("smaller turn") { expect not played.runs.has(Run { setting, notches: 1 }) }
    if words.contains("no readings") { expect played.runs.all(run => run.setting != setting) }
    if words.contains("Move both levers") { expect not is_all_measured }
  }
}
