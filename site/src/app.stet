// A Fennec Goes Home: teach an orphaned desert fox to hunt by ear.
import widgets/dialog
import ./toolbar { Toolbar }
import ./controls { Controls }
import ./new_kit
import ./notebook/hearing { Hearing }
import ./notebook/map_chart { MapChart }
import ./notebook/readiness { Readiness }
import ./play
import ./saving
import ./scoreboard { Scoreboard }
import ./sharing { BrowserCopier, Copier }
import ./stage { Stage }

with Copier = BrowserCopier {}

// No handler can change the saved game, except by making a move or taking a new kit.
claim never uses Storage.set except [play.make, new_kit.replace_kit]

// Nor can it skip the check that it's replacing the game that this tab has seen.
claim never uses Storage.set except [saving.write]

// And a new kit is never taken without a yes.
claim before new_kit.replace_kit(_) { dialog.confirm returned true }

view Page() {
  <main class="dark" on.keydown={toolbar.press_key(event)}>
    <section class="theater">
      <div class="stage">
        <Stage key={new_kit.arrivals}/>
        <Scoreboard/>
        if saving.is_refused {
          <p class="refused-save" role="alert">
            "Your saved game couldn't be read, so this is a new one."
          </p>
        }
      </div>
      <Controls/>
    </section>
    <aside class="notebook" aria-label="The keeper's notebook">
      <Toolbar/>
      <Hearing/>
      <MapChart/>
      <Readiness/>
    </aside>
    <dialog.ConfirmDialog/>
  </main>
}
