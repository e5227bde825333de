// The five kinds of gearbox, and the parts that each one has.
//
// The crank drives the middle shaft through one of the front lanes, and the middle shaft drives the
// road wheel through one of the rear lanes. A lever chooses each. Some boxes then have a final
// drive, which is a lane that's always engaged.
import json { Json }
import ./dial { Marks }

// A lever has up to three gates, with a lane for each.
pub type Gate = Int where 0 <= it <= 2
pub type GateCount = Int where 2 <= it <= 3

// `spares` is how many of the tray's wheels the builder's train leaves out.
pub table Level | title: Str | front_gates: GateCount | rear_gates: GateCount
    | has_final_drive: Bool | idlers: Size | spares: Size | marks: Marks | par: Int {
  club_run   | "Club Run"   | 2 | 2 | false | 0 | 1 | 60 | 4
  hill_climb | "Hill Climb" | 2 | 2 | false | 2 | 2 | 36 | 6
  time_trial | "Time Trial" | 3 | 2 | false | 2 | 3 | 24 | 9
  classic    | "Classic"    | 2 | 2 | true  | 2 | 2 | 24 | 8
  grand_tour | "Grand Tour" | 3 | 3 | true  | 3 | 3 | 12 | 12
}

// Where the two levers are.
pub data Setting { front: Gate = 0, rear: Gate = 0 }
pub Setting is Json

pub type Lane = front(Gate) | rear(Gate) | final_drive
pub Lane is Json

pub table Dial | title: Str {
  middle       | "Middle dial"
  road         | "Road dial"
}

pub fn Level.allows(self, setting: Setting) -> Bool {
  // The lock tries just these settings, so they have to take in every pair of lanes.
  claim result == (@has_lane(:front(setting.front)) and @has_lane(:rear(setting.rear)))

  setting.front < @front_gates and setting.rear < @rear_gates
}

pub fn Level.settings(self) -> List<Setting> {
  claim every setting: Setting { result.has(setting) == @allows(setting) }

  var settings = List<Setting>()
  for front in 0..@front_gates {
    for rear in 0..@rear_gates { settings.push(Setting { front, rear }) }
  }

  settings
}

pub fn Level.has_lane(self, lane: Lane) -> Bool {
  match lane {
    :front(gate) => gate < @front_gates
    :rear(gate) => gate < @rear_gates
    :final_drive => @has_final_drive
  }
}

const all_lanes: List<Lane> = [
  :front(0), :front(1), :front(2), :rear(0), :rear(1), :rear(2), :final_drive,
]

pub fn Level.lanes(self) -> List<Lane> {
  claim every lane: Lane { result.has(lane) == @has_lane(lane) }
  claim result.all_distinct(lane => lane)

  all_lanes.filter(lane => @has_lane(lane))
}

pub fn Setting.engages(self, lane: Lane) -> Bool {
  match lane {
    :front(gate) => gate == @front
    :rear(gate) => gate == @rear
    :final_drive => true
  }
}

// Moves a lever, if need be, to engage this lane.
pub fn Setting.engaging(self, lane: Lane) -> Setting {
  match lane {
    :front(gate) => Setting { ..self, front: gate }
    :rear(gate) => Setting { ..self, rear: gate }
    :final_drive => self
  }
}

// Front lanes have numbers and rear lanes have letters, so a setting is written as "2B".
pub fn Lane.label(self) -> Str {
  match self {
    :front(gate) => ["1", "2", "3"][gate]
    :rear(gate) => ["A", "B", "C"][gate]
    :final_drive => "F"
  }
}

pub fn Setting.label(self) -> Text { "{Lane.front(@front).label()}{Lane.rear(@rear).label()}" }
