// The drawing of one toothed wheel, centered on the origin.
import ./geometry { polar }
import ./layout { radius_per_tooth }
import ./train { Teeth }

// The corners of one tooth: how far round it each is, and how far outside the pitch circle.
const tooth_corners = [
  (-0.33, -3.7), (-0.24, 0.0), (-0.11, 3.0), (0.11, 3.0), (0.24, 0.0), (0.33, -3.7),
]

const boss_radius = 17.0

fn outline(teeth: Teeth) -> Text {
  radius = F64(teeth) * radius_per_tooth
  var corners = List<Text>()
  for tooth in 0..teeth {
    for (round, out) in tooth_corners {
      corners.push(polar(radius + out, (F64(tooth) + round) / F64(teeth)).to_text())
    }
  }

  "M{corners.join("L")}Z"
}

// The openings between a wheel's spokes. A small wheel is solid.
fn openings(teeth: Teeth) -> Text {
  rim = F64(teeth) * radius_per_tooth - 10.0
  if rim < boss_radius + 4.0 { return "" }
  spokes = 4 + teeth % 3
  List
    .filled_by(
      spokes,
      spoke => opening(F64(spoke) / F64(spokes), F64(spoke + 1) / F64(spokes), rim),
    )
    .join("")
}

fn opening(from: F64, to: F64, rim: F64) -> Text {
  // Half a spoke's width is a smaller angle at the rim than at the boss.
  (outer, inner) = (0.45 / rim, 0.5 / boss_radius)
  "M{polar(rim, from + outer).to_text()}A{rim} {rim} 0 0 1 {polar(rim, to - outer).to_text()}"
    + "L{polar(boss_radius, to - inner).to_text()}"
    + "A{boss_radius} {boss_radius} 0 0 0 {polar(boss_radius, from + inner).to_text()}Z"
}

// The wheel turns, and the number on its cap stays upright.
pub view Wheel(teeth: Teeth, angle: F64 = 0.0) {
  live shape = outline(teeth) + openings(teeth)

  <g class="wheel metal-{teeth % 4}">
    <g class="rotor" transform={geometry.rotation(angle)}>
      <path d={@shape}/>
      <circle class="groove" r={max(F64(teeth) * radius_per_tooth - 7.0, 13.0)}/>
    </g>
    <circle class="cap" r="12"/>
    <text>"{teeth}"</text>
  </g>
}

// A wheel by itself, outside any larger drawing.
pub view WheelPicture(teeth: Teeth, ...svg) {
  live reach = F64(teeth) * radius_per_tooth + 4.0

  <svg viewBox="{-@reach} {-@reach} {2.0 * @reach} {2.0 * @reach}" aria-hidden="true" ...>
    <Wheel teeth={teeth}/>
  </svg>
}
