// The sealed case, with the controls for making a run.
import ./controls
import ./crank
import ./dial { Notches, most_turns, notches_per_turn, turns_text }
import ./geometry { Point }
import ./instruments { CrankArm, DialFace, Lever }
import ./level { Dial }
import ./session

const quick_amounts: List<Notches> = [1, 3, 6, 12, 24, 60, 144]

pub view SealedCase() {
  var whole_turns = "1"
  var twelfths = 0
  live amount = dial.read_amount(@whole_turns, @twelfths)

  fn choose(notches: Notches) {
    @whole_turns = "{notches / notches_per_turn}"
    @twelfths = notches % notches_per_turn
  }

  <section class="case enamel" aria-label="The sealed case">
    <h2 class="nameplate">{session.box_title}</h2>
    <div class="instruments">
      <Crank on.wound={choose(value)}/>
      for which in Dial.all {
        <DialFace
          title={which.title}
          marks={session.box.level.marks}
          mark={if crank.shown_run is some(run) { session.box.reading(run, which) } else { 0 }}
          is_shut={crank.is_moving}
        />
      }
    </div>
    <Levers/>
    <form on.submit={if @amount is some(notches) { crank.turn(notches) }}>
      <div class="quick" role="group" aria-label="Common amounts">
        for notches in quick_amounts {
          <button
            type="button"
            class="small"
            aria-pressed={@amount == notches}
            on.click={choose(notches)}
          >
            {turns_text(notches)}
          </button>
        }
      </div>
      <div class="amount">
        <input
          aria-label="Whole turns"
          inputmode="numeric"
          autocomplete="off"
          value={edit @whole_turns}
        />
        <select aria-label="Part of a turn" value={edit @twelfths}>
          for part in 0..notches_per_turn { <option value="{part}">"+ {turns_text(part)}"</option> }
        </select>
        // A button that's `disabled` would lose the keyboard's focus for each run.
        <button class="primary" disabled={@amount is none} aria-disabled={crank.is_moving}>
          "Turn the crank"
        </button>
      </div>
      if @amount is none {
        <p role="alert">
          "Give a whole number and a part, from 1/12 of a turn to {most_turns} turns."
        </p>
      }
    </form>
  </section>
}

// The crank can be wound round by hand, as well as by the button.
view Crank(on.wound: Notches) {
  <figure>
    <div
      class="handle"
      on.pointerdown={take_hold(event)}
      on.pointermove={crank.wind(event.id, from_hub(event))}
      on.pointerup={if crank.release(event.id) is some(notches) { on.wound(notches) }}
      on.pointercancel={crank.slip(event.id)}
    >
      <CrankArm turns={crank.turns}/>
    </div>
    <figcaption>"Crank" <b>{dial.amount_text(crank.shown_notches)}</b></figcaption>
  </figure>
}

pub fn take_hold(event: PointerEvent) {
  // Only a mouse's main button winds the crank, so a stray right-drag can't spend a run.
  claim before crank.grab(_, _, _) { event.button == 0 }
  claim before crank.grab(_, hand, _) { (hand == :finger) == (event.touch or event.pen) }

  if event.button != 0 { return }
  crank.grab(event.id, if event.touch or event.pen { :finger } else { :mouse }, from_hub(event))
}

fn from_hub(event: PointerEvent) -> Point {
  Point { x: event.x - event.width / 2.0, y: event.y - event.height / 2.0 }
}

pub view Levers() {
  live lanes = session.box.level.lanes()

  <div class="levers">
    <Lever
      title="Front lever"
      lanes={@lanes.filter(lane => lane is :front(_))}
      engaged={:front(controls.levers.front)}
      on.shift={controls.shift(value)}
    />
    <Lever
      title="Rear lever"
      lanes={@lanes.filter(lane => lane is :rear(_))}
      engaged={:rear(controls.levers.rear)}
      on.shift={controls.shift(value)}
    />
  </div>
}
