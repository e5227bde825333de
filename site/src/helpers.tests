import ./level { Lane, Level }
import ./puzzle { Puzzle }
import ./train { Peg, Role, Teeth, Train }

// Builds a train from text such as "12:18 20:14:30", which lists the level's lanes in order. A lane
// is written as driver:follower or driver:idler:follower, and an empty one as "-".
pub fn train_of(level: Level, text: Str) -> Train {
  var built = Train()
  for index, word in text.words().list() {
    if word == "-" { continue }
    sizes = word.split(':').list()
    roles: List<Role> = if sizes.size == 3 {
      [:driver, :idler, :follower]
    } else {
      [:driver, :follower]
    }

    for at, size in sizes {
      wheel = Teeth.of(size.to_int() else 0) else panic("that's no size for a wheel")
      built.fit(Peg { lane: level.lanes()[index], role: roles[at] }, wheel)
    }
  }

  built
}

// The reverse of train_of.
pub fn text_of(level: Level, built: Train) -> Text {
  level.lanes().map(lane => lane_text(built, lane)).join(" ")
}

fn lane_text(built: Train, lane: Lane) -> Text {
  sizes = Role.all.filter_map(role => built.wheel(lane, role)).map(wheel => "{wheel}")
  if sizes.is_empty() { "-" } else { sizes.join(":") }
}

pub fn puzzle_of(level: Level, text: Str, spares: [Teeth]) -> Puzzle {
  Puzzle.seal(level, train_of(level, text), spares) else panic("that train can't be sealed")
}
