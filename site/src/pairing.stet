// The wheels for one whole lane, and which of them can be built together.
import ./fraction { Fraction }
import ./level { Lane, Level }
import ./train { Teeth, Train, largest_idler }

// An idler's size doesn't matter, so a pairing only says whether there is one.
pub data Pairing { driver: Teeth, follower: Teeth, has_idler: Bool }

// What a train has in a lane, or none if the lane is unfinished.
pub fn Pairing.of(built: Train, lane: Lane) -> Pairing? {
  Pairing {
    driver: try built.wheel(lane, :driver),
    follower: try built.wheel(lane, :follower),
    has_idler: built.wheel(lane, :idler) is not none,
  }
}

pub fn Pairing.ratio(self) -> Fraction {
  Fraction(if @has_idler { @driver } else { -@driver }, @follower)
}

// Writes it as in "16:24", or "15:+:12" if it has an idler.
pub fn Pairing.to_text(self) -> Text {
  if @has_idler { "{@driver}:+:{@follower}" } else { "{@driver}:{@follower}" }
}

fn Pairing.uses(self, wheel: Teeth) -> Bool { wheel == @driver or wheel == @follower }

fn is_small(wheel: Teeth) -> Bool { wheel <= largest_idler }

// How many of its wheels are small enough to be idlers.
fn Pairing.small_wheels(self) -> Int {
  (if is_small(@driver) { 1 } else { 0 })
    + (if is_small(@follower) { 1 } else { 0 })
    + (if @has_idler { 1 } else { 0 })
}

// What the other finished lanes leave for a lane. A wheel that's serving as an idler is among the
// `wheels`, and `small_to_spare` is how many small ones can go before some idler is left without.
pub type Stock { wheels: List<Teeth>, small_to_spare: Int, has_idlers: Bool }

pub fn Stock.left_for(lane: Lane, built: Train, tray: [Teeth], level: Level) -> Stock {
  given = level.lanes().filter(other => other != lane).filter_map(other => Pairing.of(built, other))
  Stock {
    wheels: tray.filter(wheel => not given.any(other => other.uses(wheel))),
    small_to_spare: tray.count(is_small) - given.sum(other => other.small_wheels()),
    has_idlers: level.idlers > 0,
  }
}

// Every pairing that can be built along with those lanes.
pub fn Stock.pairings(self) -> List<Pairing> {
  @wheels
    .flat_map(
      driver => @wheels.flat_map(
        follower => [false, true].map(has_idler => Pairing { driver, follower, has_idler })
      )
    )
    .filter(
      it => it.driver != it.follower
        and (@has_idlers or not it.has_idler)
        and it.small_wheels() <= @small_to_spare
    )
}

// Whether two of its pairings can be built at once.
pub fn Stock.has_both(self, one: Pairing, other: Pairing) -> Bool {
  not one.uses(other.driver)
    and not one.uses(other.follower)
    and one.small_wheels() + other.small_wheels() <= @small_to_spare
}
