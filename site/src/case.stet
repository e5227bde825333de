// The sealed case, with the controls for making a run.
import ./dial { Notches, most_turns, notches_per_turn, turns_text }
import ./instruments { CrankArm, DialFace, Lever }
import ./level { Dial }
import ./session

const quick_amounts: List<Notches> = [1, 3, 6, 12, 24, 60, 144]

pub view SealedCase() {
  var whole_turns = "1"
  var twelfths = 0
  live amount = dial.read_amount(@whole_turns, @twelfths)

  fn choose(notches: Notches) {
    @whole_turns = "{notches / notches_per_turn}"
    @twelfths = notches % notches_per_turn
  }

  <section class="case enamel" aria-label="The sealed case">
    <h2 class="nameplate">{session.box_title}</h2>
    <div class="instruments">
      <Crank amount={@amount}/>
      for which in Dial.all {
        <DialFace
          title={which.title}
          marks={session.box.level.marks}
          mark={if session.shown_run is some(run) { session.box.reading(run, which) } else { 0 }}
          is_shut={session.turn_crank.running}
        />
      }
    </div>
    <Levers/>
    <form on.submit={if @amount is some(notches) { session.turn_crank(notches) }}>
      <div class="quick" role="group" aria-label="Common amounts">
        for notches in quick_amounts {
          <button
            type="button"
            class="small"
            aria-pressed={@amount == notches}
            on.click={choose(notches)}
          >
            {turns_text(notches)}
          </button>
        }
      </div>
      <div class="amount">
        <input
          aria-label="Whole turns"
          inputmode="numeric"
          autocomplete="off"
          value={edit @whole_turns}
        />
        <select aria-label="Part of a turn" value={edit @twelfths}>
          for part in 0..notches_per_turn { <option value="{part}">"+ {turns_text(part)}"</option> }
        </select>
        <button class="primary" disabled={@amount is none}>"Turn the crank"</button>
      </div>
      if @amount is none {
        <p role="alert">
          "Give a whole number and a part, from 1/12 of a turn to {most_turns} turns."
        </p>
      }
    </form>
  </section>
}

view Crank(amount: Notches?) {
  <figure>
    <CrankArm turns={session.crank_turns}/>
    <figcaption>
      "Crank" <b>{amount.map(notches => dial.amount_text(notches)) else "–"}</b>
    </figcaption>
  </figure>
}

pub view Levers() {
  live lanes = session.box.level.lanes()

  <div class="levers">
    <Lever
      title="Front lever"
      lanes={@lanes.filter(lane => lane is :front(_))}
      engaged={:front(session.levers.front)}
      on.shift={session.engage(value)}
    />
    <Lever
      title="Rear lever"
      lanes={@lanes.filter(lane => lane is :rear(_))}
      engaged={:rear(session.levers.rear)}
      on.shift={session.engage(value)}
    />
  </div>
}
