import widgets/dialog
import widgets/tabs
import widgets/toasts
import ./advice { advice }
import ./bench { Bench }
import ./bicycle { Bicycle }
import ./case { SealedCase }
import ./chart { Chart }
import ./controls
import ./crank
import ./fitting
import ./game
import ./help { Help }
import ./instruments { Metals }
import ./levels { LevelTabs }
import ./notebook { Notebook }
import ./opened { OpenedCase }
import ./picker { Shortlist }
import ./progress
import ./session

// No screen can force a case open unless the player has agreed to it.
claim before progress.Progress.play(_, _, move) {
  move != :force_open or dialog.confirm returned true
}

claim never uses game.Game.force_open except [progress.Progress.play]

// Nothing grabs the crank without asking which button was pressed.
claim never uses crank.grab except [case.take_hold]

// A run is made by the button or by letting go of the crank, and in no other way.
claim never uses session.record except [crank.turn, crank.release]

// The controls are reset whenever this tab changes level.
claim never uses session.visit except [levels.change_level]

// Only the moves about wheels are made as changes, so a run can't be noted that way either.
claim never uses session.change_wheels except [fitting.fit, fitting.remove, fitting.fit_lane]

view Page() {
  <div class="page dark">
    <Metals/>
    <header>
      <h1><Bicycle class="emblem"/>"The Sealed Bicycle Gearbox"</h1>
      <Help/>
      <LevelTabs/>
    </header>
    <tabs.Panel id="levels">
      <main key={session.box_title}>
        if session.current.is_sealed() {
          <p class="advice" role="status">{advice(session.current, controls.levers)}</p>
          <div class="measuring"><SealedCase/><Chart/></div>
          <div class="building"><Bench/><Shortlist/><Notebook/></div>
        } else {
          <OpenedCase/>
        }
      </main>
    </tabs.Panel>
    <dialog.ConfirmDialog/>
    <toasts.ToastList/>
  </div>
}
