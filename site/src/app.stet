// A planner for the coils that put an experiment in an even magnetic field.
import ./drawing/drawing { Drawing }
import ./panels/verdict { Verdict }

view Page() {
  <div class="app">
    <header class="top"><h1>"Magnet Coil Bench Planner"</h1></header>
    <main>
      <Verdict/>
      <Drawing/>
    </main>
  </div>
}
