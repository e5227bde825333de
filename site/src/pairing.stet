// The wheels for one whole lane, and which of them can be built together.
import ./fraction { Fraction }
import ./level { Lane, Level }
import ./train { Peg, Teeth, Train, largest_idler }

// An idler's size doesn't matter, so a pairing only says whether there is one.
pub data Pairing { driver: Teeth, follower: Teeth, has_idler: Bool }

// What a train has in a lane, or none if the lane is unfinished.
pub fn Pairing.of(built: Train, lane: Lane) -> Pairing? {
  Pairing {
    driver: try built.wheel(lane, :driver),
    follower: try built.wheel(lane, :follower),
    has_idler: built.wheel(lane, :idler) is not none,
  }
}

pub fn Pairing.ratio(self) -> Fraction {
  Fraction(if @has_idler { @driver } else { -@driver }, @follower)
}

// Writes it as in "16:24", or "15:+:12" if it has an idler.
pub fn Pairing.to_text(self) -> Text {
  if @has_idler { "{@driver}:+:{@follower}" } else { "{@driver}:{@follower}" }
}

fn Pairing.uses(self, wheel: Teeth) -> Bool { wheel == @driver or wheel == @follower }

fn is_small(wheel: Teeth) -> Bool { wheel <= largest_idler }

// How many of its wheels are small enough to be idlers.
fn Pairing.small_wheels(self) -> Int {
  (if is_small(@driver) { 1 } else { 0 })
    + (if is_small(@follower) { 1 } else { 0 })
    + (if @has_idler { 1 } else { 0 })
}

// What the other finished lanes leave for a lane. A wheel that's serving as an idler is among the
// `wheels`, and `small_to_spare` is how many small ones can go before some idler is left without.
pub type Stock { wheels: List<Teeth>, small_to_spare: Int, has_idlers: Bool }

pub fn Stock.left_for(lane: Lane, built: Train, tray: [Teeth], level: Level) -> Stock {
  given = level.lanes().filter(other => other != lane).filter_map(other => Pairing.of(built, other))
  Stock {
    wheels: tray.filter(wheel => not given.any(other => other.uses(wheel))),
    small_to_spare: tray.count(is_small) - given.sum(other => other.small_wheels()),
    has_idlers: level.idlers > 0,
  }
}

// Every pairing that can be built along with those lanes.
pub fn Stock.pairings(self) -> List<Pairing> {
  @wheels
    .flat_map(driver => @wheels.flat_map(follower => [false, true].map(has_idler => Pairing {
      driver,
      follower,
      has_idler,
    })))
    .filter(it => @has(it))
}

fn Stock.has(self, one: Pairing) -> Bool {
  @wheels.has(one.driver)
    and @wheels.has(one.follower)
    and one.driver != one.follower
    and (@has_idlers or not one.has_idler)
    and one.small_wheels() <= @small_to_spare
}

// Whether two of its pairings can be built at once.
pub fn Stock.has_both(self, one: Pairing, other: Pairing) -> Bool {
  not one.uses(other.driver)
    and not one.uses(other.follower)
    and one.small_wheels() + other.small_wheels() <= @small_to_spare
}

// The train with one lane replaced by this pairing, or none if it can't be built along with the
// other finished lanes. Those keep their ratios, though an idler may change its wheel.
pub fn Pairing.fitted(self, lane: Lane, built: Train, tray: [Teeth], level: Level) -> Train? {
  if not level.has_lane(lane) or not Stock.left_for(lane, built, tray, level).has(self) {
    return none
  }

  var next = copy built
  if not @has_idler { next.remove(Peg { lane, role: :idler }) }
  next.transfer(@driver, Peg { lane, role: :driver })
  next.transfer(@follower, Peg { lane, role: :follower })

  // The lanes whose idler is new, or has just been taken.
  lacking = level.lanes().filter(
    other => next.wheel(other, :idler) is none
      and if other == lane { @has_idler } else { built.wheel(other, :idler) is not none }
  )

  // A finished lane has to have one, even if that takes a wheel from an unfinished lane.
  for other in lacking.filter(it => next.has_pair(it)) {
    wheel = try (unused_idler(next, tray) else loose_idler(next, tray))
    next.transfer(wheel, Peg { lane: other, role: :idler })
  }

  for other in lacking.filter(it => not next.has_pair(it)) {
    if unused_idler(next, tray) is some(wheel) {
      next.transfer(wheel, Peg { lane: other, role: :idler })
    }
  }

  next
}

fn unused_idler(built: Train, tray: [Teeth]) -> Teeth? {
  tray.first_where(wheel => is_small(wheel) and built.peg_of(wheel) is none)
}

// A small wheel that's in an unfinished lane.
fn loose_idler(built: Train, tray: [Teeth]) -> Teeth? {
  tray.first_where(
    wheel => is_small(wheel) and built.peg_of(wheel) is some(peg) and not built.has_pair(peg.lane)
  )
}
