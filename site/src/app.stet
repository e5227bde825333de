import widgets/dialog
import widgets/tabs
import widgets/toasts
import ./bench { Bench }
import ./bicycle { Bicycle }
import ./case { SealedCase }
import ./chart { Chart }
import ./instruments { Metals }
import ./levels { LevelTabs }
import ./notebook { Notebook }
import ./opened { OpenedCase }
import ./session

view Page() {
  <div class="page dark">
    <Metals/>
    <header>
      <h1><Bicycle class="emblem"/>"The Sealed Bicycle Gearbox"</h1>
      <LevelTabs/>
    </header>
    <tabs.Panel id="levels">
      <main key={session.box_title}>
        if session.current.is_sealed() {
          <div class="side"><SealedCase/><Chart/></div>
          <div class="side"><Bench/><Notebook/></div>
        } else {
          <OpenedCase/>
        }
      </main>
    </tabs.Panel>
    <dialog.ConfirmDialog/>
    <toasts.ToastList/>
  </div>
}
