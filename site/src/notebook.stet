// The notebook, which lists each run's readings beside those that the player's train would give.
import fields
import icons { Icon }
import extra/data_table
import ./dial
import ./game { Game }
import ./session

pub data Entry {
  number: Int,
  levers: Text,
  notches: Int,
  middle: Int,
  road: Int,
  own_middle: Int?,
  own_road: Int?,
}

pub Entry is fields.Fields

fn entries(played: Game) -> List<Entry> {
  List.filled_by(played.runs.size, index => {
    run = played.runs[index]
    Entry {
      number: index + 1,
      levers: run.setting.label(),
      notches: run.notches,
      middle: played.box.reading(run, :middle),
      road: played.box.reading(run, :road),
      own_middle: played.box.prediction(played.built, run, :middle),
      own_road: played.box.prediction(played.built, run, :road),
    }
  })
}

pub view Notebook() {
  live columns = [
    data_table.column("number", "Run"),
    data_table.column("levers", "Levers"),
    data_table.column("notches", "Turns"),
    data_table.column("middle", "Middle", sortable: false),
    data_table.column("road", "Road", sortable: false),
  ]
  live rows = entries(session.current)
  live table = data_table.table(@rows, entry => "{entry.number}", @columns, default_sort: "-number")

  <section class="paper light" aria-label="Notebook">
    <header>
      <h2>"Notebook"</h2>
      <p class="tally">"{session.current.spent_text()} · par {session.box.level.par}"</p>
    </header>
    if @rows.is_empty() {
      <p class="muted">"Each turn of the crank is noted here, and checked against your train."</p>
    } else {
      <data_table.Table table={@table} label="Runs" cards={false}>
        view cell(entry, field) {
          match field {
            "notches" => "{dial.turns_text(entry.notches)}"
            "middle" => <Reading mark={entry.middle} own={entry.own_middle}/>
            "road" => <Reading mark={entry.road} own={entry.own_road}/>
            else => "{@table.cell_text(entry, field)}"
          }
        }
      </data_table.Table>
      if @table.page_count > 1 { <data_table.Footer table={@table}/> }
    }
  </section>
}

view Reading(mark: Int, own: Int?) {
  <span class="reading">
    <b>"{mark} "</b>
    match own {
      some(ours) if ours == mark => <span class="agrees">
        <Icon name={icons.check}/>"yours too"
      </span>
      some(ours) => <span class="differs"><Icon name={icons.x}/>"yours {ours}"</span>
      none => {}
    }
  </span>
}
