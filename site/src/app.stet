// A planner for the coils that put an experiment in an even magnetic field.
import ./drawing/drawing { Drawing }

view Page() {
  <div class="app">
    <header class="top"><h1>"Magnet Coil Bench Planner"</h1></header>
    <main><Drawing/></main>
  </div>
}
