// The main screen.
import ./inspector { Inspector }
import ./parts_panel { PartsPanel }
import ./readout { Readout }
import ./stage { Stage }

pub view Workbench() {
  <main class="workbench">
    <aside class="choices" aria-label="Choices"><PartsPanel/></aside>
    <section class="bench dark" aria-label="The tip">
      <header><Readout/></header>
      <Stage/>
      <Inspector/>
    </section>
  </main>
}
