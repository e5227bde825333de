// What the player has seen of a game. The builder's train isn't part of it, so whatever is worked
// out from an Evidence gives nothing hidden away.
import ./dial
import ./game { Game }
import ./level { Dial, Level }
import ./puzzle { Run }
import ./train { Teeth, Train }

// A run, and the marks that the two dials showed after it.
pub data Note { run: Run, middle: Int, road: Int }

// The notes are in the order that their runs were made, and `built` is the player's train.
pub data Evidence { level: Level, tray: List<Teeth>, notes: List<Note>, built: Train }

pub fn Evidence.of(played: Game) -> Evidence {
  claim result.level == played.box.level
    and result.tray == played.box.tray
    and identical(result.built, played.built)
  claim result.notes.size == played.runs.size
  claim every at in 0..played.runs.size {
    run = played.runs[at]
    result.notes[at] == Note {
      run,
      middle: played.box.reading(run, :middle),
      road: played.box.reading(run, :road),
    }
  }

  notes = played.runs.map(run => Note {
    run,
    middle: played.box.reading(run, :middle),
    road: played.box.reading(run, :road),
  })

  Evidence { level: played.box.level, tray: played.box.tray, notes, built: played.built }
}

// The earliest run on which the player's train would have read differently.
pub fn Evidence.first_disagreement(self) -> Run? {
  @notes.first_where(note => @rules_out(note, @built))?.run
}

// An unfinished train is only judged at the dials that its drive reaches.
pub fn Evidence.rules_out(self, note: Note, built: Train) -> Bool {
  (@mark(built, note.run, :middle) is some(middle) and middle != note.middle)
    or (@mark(built, note.run, :road) is some(road) and road != note.road)
}

// What a dial would show after a run if this train drove it, or none if the drive doesn't reach it.
pub fn Evidence.mark(self, built: Train, run: Run, which: Dial) -> Int? {
  dial.mark_after(try built.ratio(@level, run.setting, which), run.notches, @level.marks)
}
