// A Fennec Goes Home: teach an orphaned desert fox to hunt by ear.
import ./controls { Controls }
import ./stage { Stage }

view Page() {
  <main class="dark">
    <section class="theater">
      <div class="stage">
        <Stage/>
        <h1>"A Fennec Goes Home"</h1>
      </div>
      <Controls/>
    </section>
  </main>
}
