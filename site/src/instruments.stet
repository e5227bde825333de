// The crank, the dials and the levers on the outside of the case.
import ./dial { Marks }
import ./geometry { polar, rotation }
import ./level { Lane }

// The metals that every drawing on the page refers to.
pub view Metals() {
  <svg class="metals" aria-hidden="true">
    <linearGradient id="brass" x2="1" y2="1">
      <stop offset="0" stop-color="#fbe7ae"/>
      <stop offset="0.5" stop-color="#d9a441"/>
      <stop offset="1" stop-color="#8f641c"/>
    </linearGradient>
    <linearGradient id="steel" x2="1" y2="1">
      <stop offset="0" stop-color="#f1f4f6"/>
      <stop offset="0.5" stop-color="#aab4bb"/>
      <stop offset="1" stop-color="#66717a"/>
    </linearGradient>
  </svg>
}

fn ticks(count: Int, inner: F64, outer: F64) -> Text {
  List
    .filled_by(count, index => {
      angle = F64(index) / F64(count)
      "M{polar(inner, angle).to_text()}L{polar(outer, angle).to_text()}"
    })
    .join("")
}

// While the crank turns, a shutter covers the dial. The needle is never drawn on its way round, so
// there are no full turns to count.
pub view DialFace(title: Str, marks: Marks, mark: Int, is_shut: Bool) {
  <figure class="dial" aria-label={title}>
    <svg viewBox="-64 -64 128 128" aria-hidden="true">
      <circle class="bezel" r="62"/>
      <circle class="face" r="56"/>
      <path class="ticks" d={ticks(marks, 48.0, 54.0)}/>
      <path class="ticks major" d={ticks(6, 44.0, 54.0)}/>
      for sixth in 0..6 {
        place = polar(34.0, F64(sixth) / 6.0)
        <text x={place.x} y={place.y}>"{sixth * marks / 6}"</text>
      }
      <path
        class="needle"
        d="M0 -52L2.6 0L3.5 13H-3.5L-2.6 0Z"
        transform={rotation(F64(mark) / F64(marks))}
      />
      <circle class="bezel" r="5"/>
      <g class="shutter" class.shut={is_shut}>
        <circle r="56"/>
        <path d={ticks(12, 6.0, 56.0)}/>
      </g>
    </svg>
    <figcaption>
      {title}
      <output>
        if is_shut { "…" } else { "{mark} of {marks}" }
      </output>
    </figcaption>
  </figure>
}

pub view CrankArm(turns: F64) {
  <svg class="crank" viewBox="-64 -64 128 128" aria-hidden="true">
    <circle class="well" r="60"/>
    <path class="notches" d={ticks(12, 52.0, 58.0)}/>
    <g class="arm" transform={rotation(turns)}>
      <circle class="ring" r="29"/>
      <path class="spider" d={ticks(5, 0.0, 28.0)}/>
      <path class="steel" d="M-9 0L-5.5 -44H5.5L9 0A9 9 0 0 1 -9 0Z"/>
      <rect class="pedal" x="-16" y="-51" width="32" height="14" rx="5"/>
      <circle class="bezel" cy="-44" r="3"/>
      <circle class="bezel" r="4.5"/>
    </g>
  </svg>
}

// A lever is a group of radio buttons, with a stick that leans toward the chosen one.
pub view Lever(title: Str, lanes: [Lane], engaged: Lane, on.shift: Lane) {
  live lean = (F64(lanes.find(engaged) else 0) / F64(lanes.size - 1) - 0.5) * 84.0

  <div class="lever" role="radiogroup" aria-label={title}>
    <div class="gates">
      for lane in lanes key lane {
        <label>
          <input
            type="radio"
            name={if lane is :front(_) { "front" } else { "rear" }}
            aria-label="{title} {lane.label()}"
            checked={lane == engaged}
            on.change={on.shift(lane)}
          />
          <span>{lane.label()}</span>
        </label>
      }
    </div>
    <div class="stick" style.rotate="{@lean}deg"></div>
    <div class="caption">{title}</div>
  </div>
}
