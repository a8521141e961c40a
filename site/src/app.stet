// A Fennec Goes Home: teach an orphaned desert fox to hunt by ear.
import widgets/dialog
import ./toolbar { Toolbar }
import ./controls { Controls }
import ./notebook/hearing { Hearing }
import ./notebook/map_chart { MapChart }
import ./notebook/readiness { Readiness }
import ./play
import ./scoreboard { Scoreboard }
import ./stage { Stage }

view Page() {
  <main class="dark" on.keydown={toolbar.press_key(event)}>
    <section class="theater">
      <div class="stage">
        <Stage key={play.shown.kit_number}/>
        <Scoreboard/>
      </div>
      <Controls/>
    </section>
    <aside class="notebook" aria-label="The keeper's notebook">
      <Toolbar/>
      <Hearing/>
      <MapChart/>
      <Readiness/>
    </aside>
    <dialog.ConfirmDialog/>
  </main>
}
