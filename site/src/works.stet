// The drawing of a whole train, as it's seen on the bench and in the opened case.
import math { tau }
import ./geometry { Point, polar, rotation }
import ./layout { Layout, Pose, Shaft }
import ./level { Lane, Setting }
import ./train { Peg, Role }
import ./wheel { Wheel }

const sprocket_radius = 13.0

pub view Works(plan: Layout, pose: Pose, setting: Setting, label: Str) {
  <svg viewBox="0 0 {plan.size().x} {plan.size().y}" role="img" aria-label={label}>
    for lane in plan.level.lanes() key lane {
      <g class="lane" class.idle={not setting.engages(lane)} data-lane={lane.label()}>
        <Chains plan={plan} lane={lane} pose={pose}/>
        for role in [Role.driver, Role.follower] if plan.built.wheel(lane, role) is none {
          place = plan.peg_place(Peg { lane, role })
          <circle class="vacancy" cx={place.x} cy={place.y} r={plan.radius(Peg { lane, role })}/>
        }
        for placed in plan.wheels(lane, pose, setting) {
          <g class="mounted" transform="translate({placed.place.to_text()})">
            <Wheel teeth={placed.teeth} angle={placed.angle}/>
          </g>
        }
        <LaneTag plan={plan} lane={lane}/>
      </g>
    }
    for shaft in plan.shafts() {
      <g data-shaft={shaft.name} transform="translate({plan.shaft_place(shaft).to_text()})">
        <Hub shaft={shaft} turns={pose.of(shaft)} is_upright={plan.is_upright}/>
      </g>
    }
  </svg>
}

view Chains(plan: Layout, lane: Lane, pose: Pose) {
  (input, output) = layout.ends(plan.level, lane)

  <Chain
    from={plan.shaft_place(input)}
    to={plan.peg_place(Peg { lane, role: :driver })}
    turns={pose.of(input)}
  />
  <Chain
    from={plan.shaft_place(output)}
    to={plan.peg_place(Peg { lane, role: :follower })}
    turns={pose.of(output)}
  />
}

// A loop that runs clockwise round two sprockets of the same size.
fn chain_path(from: Point, to: Point) -> Text {
  side = polar(sprocket_radius, (to - from).angle() - 0.25)
  arc = "A{sprocket_radius} {sprocket_radius} 0 0 1"
  "M{(from + side).to_text()}L{(to + side).to_text()}{arc} {(to - side).to_text()}"
    + "L{(from - side).to_text()}{arc} {(from + side).to_text()}"
}

view Chain(from: Point, to: Point, turns: F64) {
  live shape = chain_path(from, to)

  <path class="chain" d={@shape}/>
  <path
    class="links"
    d={@shape}
    stroke-dashoffset={(-turns * tau * sprocket_radius).floor_mod(8.0).to_fixed(2)}
  />
}

view LaneTag(plan: Layout, lane: Lane) {
  ratio = plan.built.lane_ratio(lane)?.to_text() else "?"

  <g class="tag" transform="translate({plan.label_place(lane).to_text()})">
    <rect x="-28" y="-17" width="56" height="34" rx="6"/>
    <text class="name" y="-8">
      if lane == :final_drive { "final" } else { "lane {lane.label()}" }
    </text>
    <text class="ratio" y="7">{ratio}</text>
  </g>
}

view Hub(shaft: Shaft, turns: F64, is_upright: Bool) {
  <circle
    class="hub"
    class.dial={shaft is :middle | :road}
    r={if shaft == :relay { 18 } else { 25 }}
  />
  <g class="pointer" transform={rotation(turns)}>
    match shaft {
      :crank => <path class="arm" d="M-6 0L-4 -30H-11V-39H11V-30H4L6 0A6 6 0 0 1 -6 0Z"/>
      :relay => <path class="arm" d="M-2.5 -13H2.5V13H-2.5Z"/>
      :middle | :road => <path class="needle" d="M0 -22L3 6H-3Z"/>
    }
  </g>
  <circle class="pin" r="3"/>
  if shaft != :relay {
    place = if is_upright { Point { x: 66.0 } } else { Point { y: 50.0 } }
    <text class="caption" x={place.x} y={place.y}>{shaft.name}</text>
  }
}
