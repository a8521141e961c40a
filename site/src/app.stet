// A Fennec Goes Home: teach an orphaned desert fox to hunt by ear.
import widgets/dialog
import ./controls { Controls }
import ./play
import ./scoreboard { Scoreboard }
import ./stage { Stage }

view Page() {
  <main class="dark">
    <section class="theater">
      <div class="stage">
        <Stage key={play.shown.kit_number}/>
        <Scoreboard/>
      </div>
      <Controls/>
    </section>
    <dialog.ConfirmDialog/>
  </main>
}
