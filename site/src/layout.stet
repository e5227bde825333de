// Where the shafts and pegs of a train are drawn, and how far each has turned.
import ./geometry { Point }
import ./level { Lane, Level, Setting }
import ./train { Peg, Role, Teeth, Train }

// Every wheel has teeth of one size, so its radius is in proportion to their number.
pub const radius_per_tooth = 1.6

// An empty peg keeps this much room for its wheel.
const empty_radius = 36.0

const margin = 48.0
const bay_length = 370.0
const final_bay_length = 220.0

// A lane's label is this far to one side of it, and the empty peg for an idler is on the other.
const aside = 50.0

// The shafts, in the order that the drive reaches them. Only a final drive has a `relay` before it.
pub type Shaft = crank | middle | relay | road

// A drawing runs from left to right, or else downward, which suits a phone.
pub data Layout { level: Level, built: Train, is_upright: Bool = false }

pub fn Layout.size(self) -> Point {
  @orient(Point { x: @distance_to(:road) + margin, y: @breadth() })
}

pub fn Layout.shafts(self) -> List<Shaft> {
  Shaft.all.filter(shaft => shaft != :relay or @level.has_final_drive)
}

// The shaft that turns a lane's driver, and the one that its follower turns.
pub fn ends(level: Level, lane: Lane) -> (Shaft, Shaft) {
  match lane {
    :front(_) => (:crank, :middle)
    :rear(_) => (:middle, if level.has_final_drive { :relay } else { :road })
    :final_drive => (:relay, :road)
  }
}

pub fn Layout.shaft_place(self, shaft: Shaft) -> Point {
  @orient(Point { x: @distance_to(shaft), y: @breadth() / 2.0 })
}

// A lane's wheels are in a row, just touching, and the row is centered in its bay.
pub fn Layout.peg_place(self, peg: Peg) -> Point {
  [driver, idler, follower] =
    Role.all.map(role => @radius(Peg { ..peg, role })) else panic("a lane has three pegs")
  match peg.role {
    :driver => @in_lane(peg.lane, -idler - follower, 0.0)
    :idler => @in_lane(peg.lane, driver - follower, if idler == 0.0 { -aside } else { 0.0 })
    :follower => @in_lane(peg.lane, driver + idler, 0.0)
  }
}

// A label goes beside the point where its wheels meet. The final drive has a chain in the way
// there.
pub fn Layout.label_place(self, lane: Lane) -> Point {
  if lane == :final_drive { return @in_lane(lane, -76.0, 96.0) }
  between = @radius(Peg { lane, role: :driver }) - @radius(Peg { lane, role: :follower })
  @in_lane(lane, between, if @is_upright { aside - 2.0 } else { aside + 6.0 })
}

// The room that a peg takes in its lane. An idler takes none until it's fitted.
pub fn Layout.radius(self, peg: Peg) -> F64 {
  if @built.wheels.get(peg) is some(wheel) { return F64(wheel) * radius_per_tooth }
  if peg.role == :idler { 0.0 } else { empty_radius }
}

pub fn Layout.contains(self, point: Point) -> Bool {
  0.0 <= point.x <= @size().x and 0.0 <= point.y <= @size().y
}

// The peg that a wheel dropped here is meant for. A near miss will do.
pub fn Layout.peg_at(self, point: Point) -> Peg? {
  nearest = try train.pegs(@level).min_by(peg => @clearance(peg, point))
  if @clearance(nearest, point) < 16.0 { nearest } else { none }
}

fn Layout.clearance(self, peg: Peg, point: Point) -> F64 {
  (point - @peg_place(peg)).length() - max(@radius(peg), 16.0)
}

fn Layout.orient(self, point: Point) -> Point {
  if @is_upright { Point { x: point.y, y: point.x } } else { point }
}

fn Layout.breadth(self) -> F64 {
  if max(@level.front_gates, @level.rear_gates) == 3 { 440.0 } else { 330.0 }
}

fn Layout.distance_to(self, shaft: Shaft) -> F64 {
  margin + match shaft {
    :crank => 0.0
    :middle => bay_length
    :relay => 2.0 * bay_length
    :road => 2.0 * bay_length + (if @level.has_final_drive { final_bay_length } else { 0.0 })
  }
}

// A point measured from the center of a lane. The final drive lies crosswise, to save room.
fn Layout.in_lane(self, lane: Lane, along: F64, across: F64) -> Point {
  (input, output) = ends(@level, lane)
  center = Point { x: (@distance_to(input) + @distance_to(output)) / 2.0, y: @breadth() / 2.0 }
  @orient(
    center + match lane {
      :front(gate) => Point { x: along, y: row_offset(gate, @level.front_gates) + across }
      :rear(gate) => Point { x: along, y: row_offset(gate, @level.rear_gates) + across }
      :final_drive => Point { x: across, y: along }
    }
  )
}

fn row_offset(gate: Int, gates: Int) -> F64 {
  if gates == 2 { F64(2 * gate - 1) * 84.0 } else { F64(gate - 1) * 142.0 }
}

// How far each shaft has turned. These are floats, which is good enough for a moving picture.
pub data Pose { turns: List<F64> = [0.0, 0.0, 0.0, 0.0] }

pub fn Pose.of(self, shaft: Shaft) -> F64 { @turns[Int(shaft)] }

// The pose after some more turns of the crank. Shafts beyond an unfinished lane stay where they
// are.
pub fn Pose.cranked(self, level: Level, built: Train, setting: Setting, turns: F64) -> Pose {
  var pose = self, step = turns
  pose.turns[Int(Shaft.crank)] += step
  for lane in level.lanes() {
    if not setting.engages(lane) { continue }
    step *= built.lane_ratio(lane)?.to_float() else 0.0
    pose.turns[Int(ends(level, lane).1)] += step
  }

  pose
}

pub data PlacedWheel { key peg: Peg, teeth: Teeth, place: Point, angle: F64 }

// A lane's wheels, each turned so that its teeth fall between its neighbor's.
pub fn Layout.wheels(self, lane: Lane, pose: Pose, setting: Setting) -> List<PlacedWheel> {
  var placed = List<PlacedWheel>()
  for role in Role.all {
    peg = Peg { lane, role }
    teeth = @built.wheels.get(peg) else continue
    place = @peg_place(peg)
    angle = if placed.last() is some(neighbor) {
      meshing_angle(neighbor, place, teeth)
    } else if role == :driver {
      @driver_angle(lane, pose, setting)
    } else {
      0.0
    }

    placed.push(PlacedWheel { peg, teeth, place, angle })
  }

  placed
}

// A lever only works the clutch on a driver. A follower is always chained to its shaft, so a lane
// that's out of gear is turned from that end.
fn Layout.driver_angle(self, lane: Lane, pose: Pose, setting: Setting) -> F64 {
  (input, output) = ends(@level, lane)
  if @built.lane_ratio(lane) is some(ratio) { return pose.of(output) / ratio.to_float() }
  if setting.engages(lane) { pose.of(input) } else { 0.0 }
}

// A wheel at an angle of zero has a tooth pointing straight up.
fn meshing_angle(neighbor: PlacedWheel, place: Point, teeth: Teeth) -> F64 {
  contact = (place - neighbor.place).angle()
  teeth_past = (contact - neighbor.angle) * F64(neighbor.teeth)
  contact + 0.5 + (teeth_past - 0.5) / F64(teeth)
}
