// The shortlist for the chosen peg's lane, and the button that opens it.
import icons { Icon }
import ./controls
import ./fitting
import ./game { Game }
import ./level { Lane }
import ./pairing { Pairing }
import ./session
import ./shortlist { shortlist }

pub const most_listed = 20

// It's below the bench, since a phone's tray would cover the pegs if it grew.
pub view Shortlist() {
  live lane = controls.chosen_peg.lane
  live is_open = session.current.shortlists.has(@lane)
  live has_usable_run = session.current.has_run_bearing_on(@lane)

  // The focus comes here when the button goes, so that Tab leads on to the entries.
  <section class="shortlist paper light" aria-label="Shortlist" tabindex="-1">
    <header>
      <h2>"Shortlist for {name_of(@lane)}"</h2>
      if not @is_open {
        <button
          class="small"
          disabled={not session.current.can_open_shortlist(@lane)}
          on.click={session.open_shortlist(@lane)}
        >
          "Open it, for one run against par"
        </button>
      }
    </header>
    if not @has_usable_run {
      <p class="muted">{what_is_missing(session.current, @lane)}</p>
    } else if @is_open {
      <Entries lane={@lane}/>
    } else {
      <p class="muted">"It does the arithmetic, and finds the wheels that fit your readings."</p>
    }
  </section>
}

view Entries(lane: Lane) {
  live entries = shortlist(session.seen, lane)
  live fitted = Pairing.of(session.current.built, lane)

  <p role="status">{summary(@entries.size)}</p>
  if 0 < @entries.size <= most_listed {
    <div class="entries" role="group" aria-label="Pairings">
      for entry in @entries key entry {
        <button
          aria-label={entry.to_text()}
          aria-description="{if entry.has_idler { "with an idler, " } else { "" }}ratio {entry.ratio().to_text()}"
          aria-pressed={entry == @fitted}
          on.click={fitting.fit_lane(lane, entry)}
        >
          <b>{entry.to_text()}</b>
          <small>{entry.ratio().to_text()}</small>
          if entry == @fitted { <Icon name={icons.check}/> }
        </button>
      }
    </div>
    <p class="muted">
      "Each is driver:follower, with its ratio."
      if @entries.any(entry => entry.has_idler) { " A + is an idler." }
      " Pick one to fit it."
    </p>
  }
}

fn name_of(lane: Lane) -> Text {
  if lane == :final_drive { "the final drive" } else { "lane {lane.label()}" }
}

fn summary(count: Int) -> Text {
  if count == 0 { return "No pairings fit, so another lane must be wrong." }
  fit = "{count.with_noun("pairing fits", "pairings fit")}."
  if count <= most_listed { return fit }
  "{fit} That's too many to list, so try a longer run, or fit other lanes."
}

// Why no run bears on a lane.
fn what_is_missing(played: Game, lane: Lane) -> Text {
  fronts = played.box.level.lanes().filter(
    front => front is :front(_)
      and played.runs.any(run => run.setting.engages(front) and run.setting.engages(lane))
  )
  if not fronts.is_empty() {
    return "It needs a front lane that it has run with. Fit {fronts.map(name_of).join(" or ")} first."
  }

  match lane {
    :front(_) => "It needs a run with {name_of(lane)} in gear."
    :rear(_) => "It needs a run with {name_of(lane)} in gear, and wheels in that run's front lane."
    :final_drive => "It needs a run, and wheels in that run's front lane."
  }
}
