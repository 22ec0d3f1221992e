// The main screen.
import ./readout { Readout }
import ./stage { Stage }

pub view Workbench() {
  <main class="workbench">
    <section class="bench dark" aria-label="The tip">
      <header><Readout/></header>
      <Stage/>
    </section>
  </main>
}
