// The notebook, which lists each run's readings beside those that the player's train would give.
import fields
import icons { Icon }
import extra/data_table
import ./dial
import ./evidence { Evidence }
import ./puzzle { Puzzle }
import ./session

pub data Row {
  number: Int,
  levers: Text,
  notches: Int,
  middle: Int,
  road: Int,
  own_middle: Int?,
  own_road: Int?,
}

pub Row is fields.Fields

fn rows_of(seen: Evidence, box: Puzzle) -> List<Row> {
  List.filled_by(seen.notes.size, index => {
    note = seen.notes[index]
    Row {
      number: index + 1,
      levers: note.run.setting.label(),
      notches: note.run.notches,
      middle: note.middle,
      road: note.road,
      own_middle: box.prediction(seen.built, note.run, :middle),
      own_road: box.prediction(seen.built, note.run, :road),
    }
  })
}

pub view Notebook() {
  live columns = [
    data_table.column("number", "Run"),
    data_table.column("levers", "Levers"),
    data_table.column("notches", "Turns"),
    data_table.column("middle", "Middle", sortable: false),
    data_table.column("road", "Road", sortable: false),
  ]
  live rows = rows_of(session.seen, session.box)
  live table = data_table.table(@rows, row => "{row.number}", @columns, default_sort: "-number")

  <section class="paper light" aria-label="Notebook">
    <header>
      <h2>"Notebook"</h2>
      <p class="tally">"{session.current.spent_text()} · par {session.box.level.par}"</p>
    </header>
    if @rows.is_empty() {
      <p class="muted">"Each turn of the crank is noted here, and checked against your train."</p>
    } else {
      <data_table.Table table={@table} label="Runs" cards={false}>
        view cell(row, field) {
          match field {
            "notches" => "{dial.turns_text(row.notches)}"
            "middle" => <Reading mark={row.middle} own={row.own_middle}/>
            "road" => <Reading mark={row.road} own={row.own_road}/>
            else => "{@table.cell_text(row, field)}"
          }
        }
      </data_table.Table>
      if @table.page_count > 1 { <data_table.Footer table={@table}/> }
    }
  </section>
}

view Reading(mark: Int, own: Int?) {
  <span class="reading">
    <b>"{mark} "</b>
    match own {
      some(ours) if ours == mark => <span class="agrees">
        <Icon name={icons.check}/>"yours too"
      </span>
      some(ours) => <span class="differs"><Icon name={icons.x}/>"yours {ours}"</span>
      none => {}
    }
  </span>
}
