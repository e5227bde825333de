import widgets/dialog
import ./bench { Bench }
import ./case { SealedCase }
import ./chart { Chart }
import ./instruments { Metals }
import ./notebook { Notebook }
import ./opened { OpenedCase }
import ./session

view Page() {
  <div class="page dark">
    <Metals/>
    <header><h1>"The Sealed Bicycle Gearbox"</h1></header>
    <main>
      if session.current.is_sealed() {
        <div class="side"><SealedCase/><Chart/></div>
        <div class="side"><Bench/><Notebook/></div>
      } else {
        <OpenedCase/>
      }
    </main>
    <dialog.ConfirmDialog/>
  </div>
}
