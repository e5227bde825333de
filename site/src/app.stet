import ./bench { Bench }
import ./case { SealedCase }
import ./chart { Chart }
import ./instruments { Metals }
import ./notebook { Notebook }

view Page() {
  <div class="page dark">
    <Metals/>
    <header><h1>"The Sealed Bicycle Gearbox"</h1></header>
    <main>
      <div class="side"><SealedCase/><Chart/></div>
      <div class="side"><Bench/><Notebook/></div>
    </main>
  </div>
}
