// The chart of the ratios that still fit the readings, for the levers as they're set.
import ./controls
import ./deduction { Band, Clue, decimal_text }
import ./fraction { Fraction }
import ./level { Dial, Lane }
import ./scale { Scale }
import ./session

const width = 380.0
const rows_top = 12.0
const rows_height = 30.0

pub view Chart() {
  <section class="paper light" aria-label="Ratios that still fit">
    <header>
      <h2>"Ratios at {controls.levers.label()}"</h2>
      <p>"dial turns for one crank turn"</p>
    </header>
    for which in Dial.all { <Strip which={which}/> }
  </section>
}

// What the readings say about one dial, at the levers' setting.
helper dial_chart(which: Dial) {
  pub live readings = deduction.clues(session.current, controls.levers, which)
  pub live bands = deduction.possible(@readings)

  // The band, once the readings have left just one.
  pub live only_band: Band? = if not @readings.is_empty() and @bands[..] is [band] {
    band
  } else {
    none
  }
}

view Strip(which: Dial) {
  live charted = dial_chart(which)
  live own = session.current.built.ratio(session.box.level, controls.levers, which)
  live fits = deduction.fits(@own, @charted.bands)

  <div
    class="strip"
    class.fits={@fits}
    class.untested={@charted.readings.is_empty()}
    data-dial={which.name}
  >
    <p class="line">
      <b>{which.title}</b> <span class="range">{summary(@charted.readings, @charted.bands)}</span>
    </p>
    <NumberLine readings={@charted.readings} bands={@charted.bands} own={@own}/>
    <p class="line">
      <span class="own">
        if @own is some(ratio) {
          "Yours is {decimal_text(ratio.to_float(), 4)}"
          if not @charted.readings.is_empty() {
            if @fits { ", which fits" } else { ", which doesn't fit" }
          }
        }
      </span>
    </p>
    if which == :road and @charted.only_band is some(band) {
      <Remainder band={band}/>
    }
  </div>
}

fn summary(readings: [Clue], bands: [Band]) -> Text {
  if readings.is_empty() { return "no readings yet" }
  if bands is [band] { return band.to_text() }
  "{bands.size} ranges fit: try a {deduction.settling_turn(readings)}"
}

// What the chart says about one lane, for a screen that can't show the chart beside the tray.
pub view LaneTarget(lane: Lane) {
  live charted = dial_chart(if lane is :front(_) { :middle } else { :road })

  if @charted.only_band is some(band) {
    if lane is :front(_) {
      <p class="remainder">
        "Lane {Lane.front(controls.levers.front).label()} is " <b>{band.to_text()}</b>
      </p>
    } else {
      <Remainder band={band}/>
    }
  }
}

// The road dial's ratio is a product, and this does the division for the player.
view Remainder(band: Band) {
  front = Lane.front(controls.levers.front)
  rear = Lane.rear(controls.levers.rear)
  factor = session.current.built.lane_ratio(front) else return
  rest = if session.box.level.has_final_drive {
    "{rear.label()} × final"
  } else {
    "lane {rear.label()}"
  }

  <p class="remainder">
    "If lane {front.label()} is right, {rest} is " <b>{band.divided_by(factor).to_text()}</b>
  </p>
}

// Each reading has a row of bars, and the bands are where every row has one.
view NumberLine(readings: [Clue], bands: [Band], own: Fraction?) {
  live line = Scale.around(bands)
  live row_height = rows_height / F64(max(readings.size, 1))
  live rows = readings.map(clue => clue.narrow(@line.to_band()))

  <svg viewBox="-4 0 {width + 8.0} 60" aria-hidden="true">
    <rect class="track" y={rows_top} width={width} height={rows_height}/>
    for index, row in @rows key index {
      <path
        class="bars"
        d={bars(row, @line, rows_top + (F64(index) + 0.15) * @row_height, 0.7 * @row_height)}
      />
    }
    if not readings.is_empty() {
      <path class="bands" d={bars(bands, @line, rows_top, rows_height)}/>
    }
    for tick in @line.ticks() {
      x = width * @line.part(tick.value)
      <path class="tick" d="M{x.to_fixed(1)} {rows_top + rows_height}v4"/>
      <text x={x.clamp(16.0, width - 16.0)} y="57">{tick.text}</text>
    }
    if own is some(ratio) { <Marker part={@line.part(ratio.to_float())}/> }
  </svg>
}

fn bars(bands: [Band], line: Scale, top: F64, height: F64) -> Text {
  bands
    .map(band => {
      (left, right) =
        (width * line.part(band.low.to_float()), width * line.part(band.high.to_float()))
      "M{left.to_fixed(2)} {top.to_fixed(1)}H{right.to_fixed(2)}v{height.to_fixed(1)}H{left.to_fixed(2)}Z"
    })
    .join("")
}

// The player's own ratio. If it's off the scale, an arrow at that end points toward it.
view Marker(part: F64) {
  shape = if part < 0.0 {
    "M0 6l10 -5v10Z"
  } else if part > 1.0 {
    "M{width} 6l-10 -5v10Z"
  } else {
    "M{(width * part).to_fixed(1)} 10l-5 -9h10l-5 9v32"
  }

  <path class="marker" d={shape}/>
}
