// The builder's racing bicycle, seen from the right, with its gearbox over the chainstay.
import math { tau }
import ./geometry { polar, rotation }

const wheel_radius = 66.0

pub view Bicycle(crank_turns: F64 = 0.0, road_turns: F64 = 0.0, ...svg) {
  <svg viewBox="0 0 380 222" aria-hidden="true" ...>
    <path
      class="road"
      d="M0 218H380"
      stroke-dashoffset={(road_turns * tau * wheel_radius).floor_mod(44.0).to_fixed(1)}
    />
    <g transform="translate(164 160)"><Pedal turns={crank_turns + 0.5}/></g>
    <g class="rear" transform="translate(82 146)"><RoadWheel turns={road_turns}/></g>
    <g transform="translate(288 146)"><RoadWheel turns={road_turns}/></g>
    <path class="steel" d="M136 60L129 33M258 52L253 35H272c19 0 20 28 2 30h-9"/>
    <path class="tape" d="M268 35h4c19 0 20 28 2 30h-9"/>
    <path
      class="frame"
      d="M82 146L135 56H259L264 74L164 160L135 56M164 160L82 146M264 74L278 124q4 15 10 22"
    />
    <path class="saddle" d="M107 25q14 5 47 4q3 4 -3 5q-30 4 -42 0q-5 -4 -2 -9Z"/>
    <g transform="translate(82 146) rotate(9.7)">
      <rect class="gearbox" x="-20" y="-22" width="126" height="44" rx="22"/>
      <circle class="dial" cx="2" r="9"/>
      <circle class="dial" cx="40" r="9"/>
      <path class="needle" d="M2 0l4 -6M40 0l-6 -3"/>
    </g>
    <g transform="translate(164 160)"><Pedal turns={crank_turns}/></g>
  </svg>
}

view RoadWheel(turns: F64) {
  live spokes = List.filled_by(
    16,
    spoke => "M{polar(5.0, F64(spoke) / 16.0 + 0.2).to_text()}L{polar(wheel_radius - 5.0, F64(spoke) / 16.0).to_text()}",
  )

  <g class="rotor" transform={rotation(turns)}>
    <path class="spokes" d={@spokes.join("")}/>
    <circle class="tire" r={wheel_radius}/>
    <circle class="rim" r={wheel_radius - 4.5}/>
    <rect class="dial" x="-2.5" y="-52" width="5" height="11" rx="2"/>
    <circle class="dial" r="5"/>
  </g>
}

view Pedal(turns: F64) {
  end = polar(32.0, turns + 0.3)

  <path class="steel" d="M0 0L{end.to_text()}"/>
  <rect class="saddle" x={end.x - 9.0} y={end.y - 3.0} width="18" height="6" rx="2"/>
}
