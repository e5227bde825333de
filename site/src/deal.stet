// The builder, who makes up gearboxes. A level and a serial number always give the same box.
import random { Rng }
import ./fraction { Fraction }
import ./level { Level }
import ./puzzle { Puzzle }
import ./train { Peg, Teeth, Train }

pub fn deal(level: Level, serial: Int) -> Puzzle {
  claim result.level == level

  var rng = random.stream(serial, Int(level))
  loop {
    if attempt(level, edit rng) is some(box) and is_interesting(box) { return box }
  }
}

// The early levels keep to sizes with many factors in common, which give simple ratios.
fn wheel_sizes(level: Level) -> List<Teeth> {
  match level {
    :club_run => [12, 15, 16, 18, 20, 24, 30, 32, 36, 40]
    :hill_climb | :classic => [12, 14, 15, 16, 18, 20, 21, 24, 25, 27, 28, 30, 32, 35, 36, 40]
    :time_trial | :grand_tour =>
      List.filled_by(29, index => 12 + index).filter_map(size => Teeth.of(size))
  }
}

// Deals shuffled wheels onto the pegs. The idlers go first, while there are small wheels left.
fn attempt(level: Level, edit rng: Rng) -> Puzzle? {
  var wheels = wheel_sizes(level), pegs = List<Peg>(), secret = Train()
  rng.shuffle(edit wheels)
  for lane in rng.sample(level.lanes(), level.idlers) { pegs.push(Peg { lane, role: :idler }) }
  for lane in level.lanes() {
    pegs += [Peg { lane, role: :driver }, Peg { lane, role: :follower }]
  }

  for peg in pegs {
    secret.fit(peg, wheels.remove(try wheels.find_where(wheel => peg.takes(wheel))))
  }

  Puzzle.seal(level, secret, rng.sample(wheels, level.spares))
}

// Each setting of the levers gives its own speed, none of them crawls, and at least one is fit for
// racing: forward, and faster than the crank.
fn is_interesting(box: Puzzle) -> Bool {
  ratios = box.level.settings().map(setting => box.ratio(setting, :road))
  ratios.all(ratio => ratios.count(other => other.abs().equals(ratio.abs())) == 1)
    and ratios.all(ratio => Fraction(1, 4).is_below(ratio.abs()))
    and ratios.any(ratio => Fraction(1, 1).is_below(ratio))
}
