// The bench, where the player fits wheels from the tray into a train.
import page
import ./carry { HeldWheel, carrier }
import ./chart { LaneTarget }
import ./controls
import ./crank
import ./fitting
import ./layout { Layout, Pose }
import ./lock { LockButtons, LockMessage }
import ./screen
import ./session
import ./train { Peg, Teeth }
import ./undo { UndoButton }
import ./wheel { WheelPicture }
import ./works { Works }

// The pixels that the tray has to leave for pegs, to dock and then to stay docked. The gap keeps it
// from leaving the screen just because a line of its text has wrapped.
const room_to_dock = 150.0
const room_to_stay = 100.0

live built = session.current.built
live plan = Layout { level: session.box.level, built: @built, is_upright: screen.is_narrow }
live pose = Pose {}.cranked(session.box.level, @built, controls.levers, crank.turns)

pub view Bench() {
  var tray_height = 0.0
  var is_docked = false
  live carrying = carrier(@plan)

  // An upright train is taller than a phone, so the tray docks at the bottom if there's room.
  task dock_tray {
    run while screen.is_narrow
    restart on screen.window_height

    await page.watch_rect("#tray", found => {
      tray = found else return
      room = F64(screen.window_height) - tray.height
      @tray_height = tray.height
      @is_docked = room >= if @is_docked { room_to_stay } else { room_to_dock }
    })
  }

  // Once a finger has lifted a wheel, it mustn't scroll the page too.
  <section
    class="bench"
    class.docked={screen.is_narrow and @is_docked}
    style.--tray-height="{@tray_height}px"
    aria-label="The bench"
    on.touchmove={if @carrying.held is not none { event.prevent_default() }}
  >
    <h2>"Your train"</h2>
    <div class="board" id="board">
      <Works plan={@plan} pose={@pose} setting={controls.levers} label="Your train"/>
      for peg in train.pegs(session.box.level) key peg {
        <PegButton peg={peg} carrying={@carrying}/>
      }
    </div>
    <Tray carrying={@carrying}/>
    <HeldWheel carrying={@carrying}/>
  </section>
}

// A button that lies over a peg in the drawing, and is as large as the peg's wheel.
view PegButton(peg: Peg, carrying: carrier) {
  live place = @plan.peg_place(peg)
  live size = @plan.size()
  live fitted = @built.wheels.get(peg)

  <button
    class="peg plain"
    class.vacant={@fitted is none}
    class.target={carrying.is_over(peg)}
    class.idler={peg.role == :idler}
    style.left="{100.0 * @place.x / @size.x}%"
    style.top="{100.0 * @place.y / @size.y}%"
    style.width="{200.0 * (max(@plan.radius(peg), 9.0) + 5.0) / @size.x}%"
    aria-label={peg.title()}
    aria-description={@fitted.map(teeth => "{teeth} teeth") else "empty"}
    aria-pressed={peg == controls.chosen_peg}
    on.click={controls.choose(peg)}
    on.pointerdown={if @fitted is some(teeth) { carrying.begin(teeth, event) }}
    on.keydown={if event.key is "Delete" | "Backspace" { fitting.remove(peg) }}
  >
    if @fitted is none {
      // An idler's peg lies between two lanes, so it says which is its own.
      if peg.role == :idler { <span>"+" <b>{peg.lane.label()}</b></span> } else { {peg.role.name} }
    }
  </button>
}

view Tray(carrying: carrier) {
  live peg = controls.chosen_peg

  <div class="tray" id="tray">
    <p class="prompt">
      <b>"{@peg.title()}: "</b>
      if @peg.role == :idler {
        "a wheel of up to {train.largest_idler} teeth reverses the lane."
      } else {
        "pick or drag a wheel."
      }
      " Pick a faded one to take it off."
    </p>
    <div class="reminder"><LaneTarget lane={@peg.lane}/></div>
    <div
      class="wheels"
      class.crowded={session.box.tray.size > 12}
      role="group"
      aria-label="The tray"
    >
      for teeth in session.box.tray { <TrayWheel teeth={teeth} carrying={carrying}/> }
    </div>
    <div class="tray-foot">
      <LockMessage/>
      <div class="buttons"><UndoButton/><LockButtons/></div>
    </div>
  </div>
}

view TrayWheel(teeth: Teeth, carrying: carrier) {
  live holder = @built.peg_of(teeth)

  <button
    class="tray-wheel plain"
    class.unsuited={@holder is none and not controls.chosen_peg.takes(teeth)}
    aria-label="{teeth} teeth"
    aria-pressed={@holder is not none}
    on.click={if not carrying.ends_a_drag(event) { fitting.pick(teeth) }}
    on.pointerdown={carrying.begin(teeth, event)}
  >
    <WheelPicture teeth={teeth} style.width="calc({teeth}px * var(--pixels-per-tooth) + 16px)"/>
    <span>"{teeth}"</span>
  </button>
}
