// The wheels for one whole lane, and which of them can be built together.
import ./fraction { Fraction }
import ./level { Lane, Level }
import ./train { Peg, Teeth, Train, largest_idler }

// An idler's size doesn't matter, so a pairing only says whether there is one.
pub data Pairing { driver: Teeth, follower: Teeth, has_idler: Bool }

// What a train has in a lane, or none if the lane is unfinished.
pub fn Pairing.of(built: Train, lane: Lane) -> Pairing? {
  claim result?.ratio() == built.lane_ratio(lane)
  claim if result is some(found) {
    built.wheel(lane, :driver) == found.driver and built.wheel(lane, :follower) == found.follower
  }

  Pairing {
    driver: try built.wheel(lane, :driver),
    follower: try built.wheel(lane, :follower),
    has_idler: built.wheel(lane, :idler) is not none,
  }
}

pub fn Pairing.ratio(self) -> Fraction {
  Fraction(if @has_idler { @driver } else { -@driver }, @follower)
}

// Writes it as in "16:24", or "15:+:12" if it has an idler.
pub fn Pairing.to_text(self) -> Text {
  if @has_idler { "{@driver}:+:{@follower}" } else { "{@driver}:{@follower}" }
}

fn Pairing.uses(self, wheel: Teeth) -> Bool { wheel == @driver or wheel == @follower }

fn is_small(wheel: Teeth) -> Bool { wheel <= largest_idler }

// How many of its wheels are small enough to be idlers.
fn Pairing.small_wheels(self) -> Int {
  (if is_small(@driver) { 1 } else { 0 })
    + (if is_small(@follower) { 1 } else { 0 })
    + (if @has_idler { 1 } else { 0 })
}

// What the other finished lanes leave for a lane. A wheel that's serving as an idler is among the
// `wheels`, and `small_surplus` is how many small ones can go before some idler is left without.
pub type Stock { wheels: List<Teeth>, small_surplus: Int, has_idlers: Bool }

pub fn Stock.left_for(lane: Lane, built: Train, tray: [Teeth], level: Level) -> Stock {
  claim every wheel: Teeth {
    result.wheels.has(wheel)
      == (tray.has(wheel) and every other: Lane {
        other == lane or not level.has_lane(other) or not is_given(wheel, built, other)
      })
  }

  lanes = level.lanes()
  Stock {
    wheels: tray.filter(
      wheel => not lanes.any(other => other != lane and is_given(wheel, built, other))
    ),
    small_surplus: tray.count(is_small) - small_wheels_besides(lane, built, lanes),
    has_idlers: level.idlers > 0,
  }
}

// Whether a lane is finished, with this wheel as its driver or follower.
fn is_given(wheel: Teeth, built: Train, lane: Lane) -> Bool {
  Pairing.of(built, lane) is some(given) and given.uses(wheel)
}

fn small_wheels_in(built: Train, lane: Lane) -> Int {
  Pairing.of(built, lane)?.small_wheels() else 0
}

fn small_wheels_besides(lane: Lane, built: Train, lanes: [Lane]) -> Int {
  lanes.sum(other => if other == lane { 0 } else { small_wheels_in(built, other) })
}

// Every pairing that can be built along with those lanes.
pub fn Stock.pairings(self) -> List<Pairing> {
  claim every one: Pairing { result.has(one) == @has(one) }

  @wheels.flat_map(driver => driven_by(driver, @wheels)).filter(it => @has(it))
}

fn driven_by(driver: Teeth, followers: [Teeth]) -> List<Pairing> {
  claim every one: Pairing {
    result.has(one) == (one.driver == driver and followers.has(one.follower))
  }

  followers.map(follower => Pairing { driver, follower, has_idler: false })
    + followers.map(follower => Pairing { driver, follower, has_idler: true })
}

pub fn Stock.has(self, one: Pairing) -> Bool {
  @wheels.has(one.driver)
    and @wheels.has(one.follower)
    and one.driver != one.follower
    and (@has_idlers or not one.has_idler)
    and one.small_wheels() <= @small_surplus
}

// Whether two of its pairings can be built at once.
pub fn Stock.has_both(self, one: Pairing, other: Pairing) -> Bool {
  not one.uses(other.driver)
    and not one.uses(other.follower)
    and one.small_wheels() + other.small_wheels() <= @small_surplus
}

// The train with one lane replaced by this pairing, or none if it can't be built along with the
// other finished lanes. Those keep their ratios, though an idler may change its wheel.
pub fn Pairing.fitted(self, lane: Lane, built: Train, tray: [Teeth], level: Level) -> Train? {
  proved require built.is_from(tray, level)
  claim (result is not none)
    == (level.has_lane(lane) and Stock.left_for(lane, built, tray, level).has(self))
  claim if result is some(next) {
    next.is_from(tray, level) and Pairing.of(next, lane) == self and every other: Lane {
      other == lane or Pairing.of(next, other) == Pairing.of(built, other)
    }
  }

  if not level.has_lane(lane) or not Stock.left_for(lane, built, tray, level).has(self) {
    return none
  }

  var next = @mounted(lane, built)

  // These have a new idler, or one whose wheel has just been taken. Finished lanes are served
  // first.
  lacking = level.lanes()
    .filter(
      other => next.wheel(other, :idler) is none
        and if other == lane { @has_idler } else { built.wheel(other, :idler) is not none }
    )
    .sorted_by(other => not next.has_pair(other))
  spec bare = next
  prove every other: Lane {
    other == lane
      or Pairing.of(built, other)
        == if lacking.has(other) { with_idler(bare, other) } else { Pairing.of(bare, other) }
  }

  for done, other in lacking {
    invariant next.is_from(tray, level)
    invariant every it: Lane {
      Pairing.of(next, it)
        == if lacking[..done].has(it) { with_idler(bare, it) } else { Pairing.of(bare, it) }
    }

    give_idler(edit next, other, tray, level)
  }

  next
}

// The train with this driver and follower in a lane, wherever they were before.
fn Pairing.mounted(self, lane: Lane, built: Train) -> Train {
  proved require @driver != @follower
  claim every peg: Peg {
    was = built.wheels.get(peg)
    result.wheels.get(peg) == match peg.role {
      :driver if peg.lane == lane => some(@driver)
      :follower if peg.lane == lane => some(@follower)
      :idler if peg.lane == lane and not @has_idler => none
      else => if was == @driver or was == @follower { none } else { was }
    }
  }

  var next = copy built
  if not @has_idler { next.remove(Peg { lane, role: :idler }) }
  next.transfer(@driver, Peg { lane, role: :driver })
  next.transfer(@follower, Peg { lane, role: :follower })
  next
}

spec fn with_idler(built: Train, lane: Lane) -> Pairing? {
  Pairing { ..try Pairing.of(built, lane), has_idler: true }
}

// A finished lane gets its idler even if that takes a wheel from an unfinished lane. An unfinished
// one only gets a wheel that's in the tray.
fn give_idler(edit built: Train, lane: Lane, tray: [Teeth], level: Level) {
  proved require built.is_from(tray, level) and level.has_lane(lane) and level.idlers > 0
  claim built.is_from(tray, level)
  claim Pairing.of(built, lane) == with_idler(old built, lane)
  claim every other: Lane {
    other == lane or Pairing.of(built, other) == Pairing.of(old built, other)
  }

  wheel = unused_idler(built, tray) else {
    if not built.has_pair(lane) { return }
    loose_idler(built, tray) else panic("the stock has a wheel for each idler")
  }

  built.transfer(wheel, Peg { lane, role: :idler })
}

fn unused_idler(built: Train, tray: [Teeth]) -> Teeth? {
  tray.first_where(wheel => is_small(wheel) and built.peg_of(wheel) is none)
}

// A small wheel that's in an unfinished lane.
fn loose_idler(built: Train, tray: [Teeth]) -> Teeth? {
  tray.first_where(
    wheel => is_small(wheel) and built.peg_of(wheel) is some(peg) and not built.has_pair(peg.lane)
  )
}

// Each of the bench's finished lanes, apart from this one, is the same in `whole`.
pub spec fn others_are_part_of(whole: Train, built: Train, lane: Lane) -> Bool {
  every other: Lane {
    other == lane
      or not built.has_pair(other)
      or Pairing.of(built, other) == Pairing.of(whole, other)
  }
}

// However the other finished lanes are completed, the stock has the wheels for this lane, and for
// any unfinished one along with it.
pub proof fn the_rest_is_in_stock(
  whole: Train,
  built: Train,
  lane: Lane,
  partner: Lane,
  tray: [Teeth],
  level: Level,
) {
  require whole.is_from(tray, level) and others_are_part_of(whole, built, lane)
  require partner == lane or not built.has_pair(partner)

  spec stock = Stock.left_for(lane, built, tray, level)
  claim if Pairing.of(whole, lane) is some(own) and Pairing.of(whole, partner) is some(other) {
    stock.has(own) and stock.has(other) and (partner == lane or stock.has_both(own, other))
  }

  small_wheels_are_in_the_tray(whole, level.lanes(), tray)
  a_part_takes_no_more(whole, built, lane, partner, level.lanes())
  prove every peg, wheel in whole.wheels {
    every other: Lane {
      other == lane or other == peg.lane or not is_given(wheel, built, other)
    }
  }

  prove every peg, wheel in whole.wheels {
    (peg.lane != lane and peg.lane != partner) or stock.wheels.has(wheel)
  }
}

proof fn a_part_takes_no_more(
  whole: Train,
  built: Train,
  lane: Lane,
  partner: Lane,
  lanes: [Lane],
) {
  require others_are_part_of(whole, built, lane)
    and (partner == lane or not built.has_pair(partner))
  claim small_wheels_besides(lane, built, lanes)
      + (if lanes.has(lane) { small_wheels_in(whole, lane) } else { 0 })
      + (if lanes.has(partner) and partner != lane { small_wheels_in(whole, partner) } else { 0 })
    <= lanes.sum(other => small_wheels_in(whole, other))

  if lanes.size > 0 {
    a_part_takes_no_more(whole, built, lane, partner, lanes[1..])
  }
}

// No wheel is on two pegs, so a train's lanes have no more small wheels than its tray.
proof fn small_wheels_are_in_the_tray(whole: Train, lanes: [Lane], tray: [Teeth]) {
  require lanes.all_distinct(lane => lane)
  require every peg, wheel in whole.wheels { not lanes.has(peg.lane) or tray.has(wheel) }
  claim lanes.sum(lane => small_wheels_in(whole, lane)) <= tray.count(is_small)

  lane = lanes.first() else return
  a = without(tray, whole.wheel(lane, :driver))
  b = without(a, whole.wheel(lane, :follower))
  rest = without(b, whole.wheel(lane, :idler))
  small_wheels_are_in_the_tray(whole, lanes[1..], rest)
}

spec fn without(tray: [Teeth], taken: Teeth?) -> [Teeth] {
  claim every wheel: Teeth { result.has(wheel) == (tray.has(wheel) and taken != wheel) }
  claim result.count(is_small)
      + (if taken is some(wheel) and is_small(wheel) and tray.has(wheel) { 1 } else { 0 })
    <= tray.count(is_small)

  tray.filter(wheel => taken != wheel)
}
