// A train of wheels on pegs, and the ratios that it gives.
//
// Each lane has a driver, which turns a follower either directly or through an idler. The pegs
// slide until the wheels meet, so any sizes will mesh. Chains link the lanes to the shafts, one to
// one.
import json { Json }
import ./fraction { Fraction }
import ./level { Dial, Lane, Level, Setting }

// No two wheels in a tray are the same size, so a wheel is known by its number of teeth.
pub type Teeth = Int where 12 <= it <= 40

// A larger idler would make its lane too long for the case.
pub const largest_idler = 18

pub type Role = driver | idler | follower
pub data Peg { lane: Lane, role: Role }
pub Peg is Json

pub fn Peg.title(self) -> Text {
  if @lane == :final_drive { "Final {@role.name}" } else { "Lane {@lane.label()} {@role.name}" }
}

pub fn Peg.takes(self, wheel: Teeth) -> Bool {
  claim result == not (@role == :idler and wheel > 18)

  @role != :idler or wheel <= largest_idler
}

pub fn Peg.is_in(self, level: Level) -> Bool {
  level.has_lane(@lane) and (@role != :idler or level.idlers > 0)
}

pub fn pegs(level: Level) -> List<Peg> {
  level.lanes()
    .flat_map(lane => Role.all.map(role => Peg { lane, role }))
    .filter(peg => peg.is_in(level))
}

pub type Train { pub readonly wheels: Map<Peg, Teeth> }
  // No wheel is on two pegs, or on a peg that it's too large for.
  // allow(slow-guard): there are only 21 pegs.
  claim every peg, wheel in @wheels {
    every other_peg, other_wheel in @wheels { peg == other_peg or wheel != other_wheel }
  }
  claim every peg, wheel in @wheels { peg.takes(wheel) }

pub Train is Json

pub fn Train.new() -> Train {
  claim result.wheels.is_empty()

  Train { wheels: Map() }
}

pub fn Train.wheel(self, lane: Lane, role: Role) -> Teeth? { @wheels.get(Peg { lane, role }) }

pub fn Train.peg_of(self, wheel: Teeth) -> Peg? {
  claim match result {
    some(peg) => @wheels.get(peg) == wheel
    none => every _, other in @wheels { other != wheel }
  }

  for peg, other in @wheels {
    if other == wheel { return peg }
  }

  none
}

pub fn Train.remove(edit self, peg: Peg) {
  claim not @wheels.has(peg)
  claim every other: Peg { other == peg or @wheels.get(other) == old @wheels.get(other) }

  _ = @wheels.swap_remove(peg)
}

// Puts a wheel on a peg. If it came from another peg, the wheel that it displaces goes there in
// exchange, provided that it fits.
pub fn Train.fit(edit self, peg: Peg, wheel: Teeth) {
  require peg.takes(wheel)
  claim @wheels.get(peg) == wheel
  claim every other, kept in old @wheels {
    other == peg or kept == wheel or @wheels.get(other) == kept
  }

  // No other wheel appears from nowhere, or lands on a peg that was empty.
  claim every other, now in @wheels {
    other == peg
      or old @wheels.get(other) == now
      or (old @wheels.get(other) == wheel and old @wheels.get(peg) == now)
  }

  source = @peg_of(wheel)
  displaced = @wheels.swap_remove(peg)
  if source is some(from) and from != peg {
    _ = @wheels.swap_remove(from)
    if displaced is some(other) and from.takes(other) { @wheels[from] = other }
  }

  @wheels[peg] = wheel
}

// Puts a wheel on a peg with no exchange, so the peg that it came from is left empty.
pub fn Train.transfer(edit self, wheel: Teeth, peg: Peg) {
  require peg.takes(wheel)
  claim every other: Peg {
    was = old @wheels.get(other)
    @wheels.get(other) == if other == peg { some(wheel) } else if was == wheel { none } else { was }
  }

  if @peg_of(wheel) is some(from) { @remove(from) }
  @wheels[peg] = wheel
}

pub fn Train.has_pair(self, lane: Lane) -> Bool {
  claim result
    == (@wheels.has(Peg { lane, role: :driver }) and @wheels.has(Peg { lane, role: :follower }))

  @wheel(lane, :driver) is not none and @wheel(lane, :follower) is not none
}

// Whether the crank reaches the road wheel wherever the levers are. Idlers are optional.
pub fn Train.is_complete(self, level: Level) -> Bool {
  claim result == every lane: Lane {
    if level.has_lane(lane) { @has_pair(lane) }
  }

  level.lanes().all(lane => @has_pair(lane))
}

// Whether every wheel comes from this tray, and is on a peg that this level has.
pub fn Train.is_from(self, tray: [Teeth], level: Level) -> Bool {
  claim result == every peg, wheel in @wheels {
    tray.has(wheel) and level.has_lane(peg.lane) and (level.idlers > 0 or peg.role != :idler)
  }

  @wheels.all((peg, wheel) => tray.has(wheel) and peg.is_in(level))
}

// How many turns a lane's follower makes for one of its driver's, or none if either is missing.
pub fn Train.lane_ratio(self, lane: Lane) -> Fraction? {
  claim (result is not none) == @has_pair(lane)
  claim if result is some(ratio) { -40 <= ratio.top <= 40 and ratio.bottom <= 40 }

  // As many teeth pass on one wheel as on the other, and each mesh reverses the direction.
  claim if result is some(ratio)
      and @wheel(lane, :driver) is some(a)
      and @wheel(lane, :follower) is some(b) {
    ratio.top.abs() * b == a * ratio.bottom
      and ratio.is_negative() == (@wheel(lane, :idler) is none)
  }

  driver = try @wheel(lane, :driver)
  follower = try @wheel(lane, :follower)
  direction = if @wheel(lane, :idler) is none { -1 } else { 1 }
  Fraction(direction * driver, follower)
}

// How many turns a dial's shaft makes for one of the crank's, or none if the drive doesn't reach
// it.
pub fn Train.ratio(self, level: Level, setting: Setting, dial: Dial) -> Fraction? {
  claim if @is_complete(level) and level.allows(setting) { result is not none }

  // The numbers stay small, so comparing two ratios can't overflow.
  claim if result is some(ratio) { -64_000 <= ratio.top <= 64_000 and ratio.bottom <= 64_000 }

  // It's the product of the lanes that are in gear before the dial, and needs a pair in each.
  spec gearing = @gearing(level, setting, dial)
  claim (result is none) == (gearing.drivers == 0 or gearing.followers == 0)
  claim if result is some(ratio) { gearing.is_equal_to(ratio) }

  front = try @lane_ratio(:front(setting.front))
  if dial == :middle { return front }
  both = front.times(try @lane_ratio(:rear(setting.rear)))
  if level.has_final_drive { both.times(try @lane_ratio(:final_drive)) } else { both }
}

// What a ratio means, worked out from the pegs alone. It shares no code with `ratio`, which is
// checked against it. `drivers` is the product of the drivers' teeth, with its sign changed at each
// mesh, and `followers` is the product of the followers' teeth. An empty peg counts as no teeth.
pub spec data Gearing { drivers: Int, followers: Int }

pub spec fn Gearing.is_equal_to(self, ratio: Fraction) -> Bool {
  ratio.top * @followers == @drivers * ratio.bottom
}

pub spec fn Train.gearing(self, level: Level, setting: Setting, dial: Dial) -> Gearing {
  front = @lane_gearing(:front(setting.front))
  rear = @lane_gearing(:rear(setting.rear))
  final = @lane_gearing(:final_drive)
  match dial {
    :middle => front
    :road if level.has_final_drive => front.then(rear).then(final)
    :road => front.then(rear)
  }
}

spec fn Gearing.then(self, next: Gearing) -> Gearing {
  Gearing { drivers: @drivers * next.drivers, followers: @followers * next.followers }
}

spec fn Train.lane_gearing(self, lane: Lane) -> Gearing {
  driver: Int = @wheels.get(Peg { lane, role: :driver }) else 0
  Gearing {
    drivers: if @wheels.has(Peg { lane, role: :idler }) { driver } else { -driver },
    followers: @wheels.get(Peg { lane, role: :follower }) else 0,
  }
}
