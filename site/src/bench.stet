// The bench, where the player fits wheels from the tray into a train.
import ./layout { Layout, Pose }
import ./lock { Lock }
import ./session
import ./train { Peg, Role, Teeth }
import ./wheel { Wheel }
import ./works { Works }

live built = session.current.built
live plan = Layout { level: session.box.level, built: @built }
live pose = Pose {}.cranked(session.box.level, @built, session.levers, session.crank_turns)

pub view Bench() {
  <section class="bench" aria-label="The bench">
    <div class="board">
      <Works plan={@plan} pose={@pose} setting={session.levers} label="Your train"/>
      for lane in session.box.level.lanes() key lane {
        for role in Role.all if Peg { lane, role }.is_in(session.box.level) {
          <PegButton peg={Peg { lane, role }}/>
        }
      }
    </div>
    <Tray/>
  </section>
}

// A button that lies over a peg in the drawing, and is as large as the peg's wheel.
view PegButton(peg: Peg) {
  live place = @plan.peg_place(peg)
  live size = @plan.size()
  live fitted = @built.wheels.get(peg)

  <button
    class="peg plain"
    class.vacant={@fitted is none}
    class.idler={peg.role == :idler}
    style.left="{100.0 * @place.x / @size.x}%"
    style.top="{100.0 * @place.y / @size.y}%"
    style.width="{200.0 * (max(@plan.radius(peg), 9.0) + 5.0) / @size.x}%"
    aria-label={peg.title()}
    aria-description={@fitted.map(teeth => "{teeth} teeth") else "empty"}
    aria-pressed={peg == session.chosen_peg}
    on.click={session.choose(peg)}
    on.keydown={if event.key is "Delete" | "Backspace" { session.remove(peg) }}
  >
    if @fitted is none {
      {if peg.role == :idler { "+" } else { peg.role.name }}
    }
  </button>
}

view Tray() {
  live peg = session.chosen_peg

  <div class="tray">
    <p class="prompt">
      <b>"{@peg.title()}: "</b>
      if @peg.role == :idler {
        "a wheel of up to {train.largest_idler} teeth reverses the lane."
      } else {
        "pick a wheel for it."
      }
      " Pick one again to put it back."
    </p>
    <div
      class="wheels"
      class.crowded={session.box.tray.size > 12}
      role="group"
      aria-label="The tray"
    >
      for teeth in session.box.tray { <TrayWheel teeth={teeth}/> }
    </div>
    <Lock/>
  </div>
}

view TrayWheel(teeth: Teeth) {
  live reach = F64(teeth) * layout.radius_per_tooth + 4.0
  live holder = @built.peg_of(teeth)

  <button
    class="spare plain"
    aria-label="{teeth} teeth"
    aria-pressed={@holder is not none}
    disabled={@holder is none and not session.chosen_peg.takes(teeth)}
    on.click={session.pick(teeth)}
  >
    <svg
      viewBox="{-@reach} {-@reach} {2.0 * @reach} {2.0 * @reach}"
      style.width="calc({2.0 * @reach}px * var(--tray-scale) + 14px)"
      aria-hidden="true"
    >
      <Wheel teeth={teeth}/>
    </svg>
    <span>"{teeth}"</span>
  </button>
}
