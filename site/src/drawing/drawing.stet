// The scale drawing of the bench.
import extra/zoomable/buttons
import ../bench
import ../rules/lengths { mm, nearest_length, nearest_position }
import ../rules/plan { Named }
import ./marks { BenchTop, Dimension, Grid, Names, Rulers }
import ./overlay { CheckedPoints, EvenRegion, FieldLines, Legend }
import ./parts { CoilShape, SampleShape, SupportShape }
import ./viewport

pub view Drawing() {
  (camera, frame) = (viewport.camera, viewport.frame)

  <figure class="drawing">
    <div class="frame">
      <svg
        id="drawing"
        viewBox="0 0 {frame.width} {frame.height}"
        role="group"
        aria-label="Scale drawing"
        tabindex="0"
        on.keydown={viewport.press_key(event)}
        on.pointerdown={viewport.press(event)}
        on.pointermove={viewport.move(event)}
        on.pointerup={viewport.lift(event)}
        on.pointercancel={viewport.cancel(event)}
        on.wheel={viewport.turn_wheel(event)}
      >
        <Grid camera={camera} frame={frame}/>
        <BenchTop camera={camera} frame={frame} axis_height={mm(bench.experiment.axis_height)}/>
        <g class="to-scale" transform={camera.transform()}><Contents/></g>
        <Names plan={bench.plan} camera={camera}/>
        if bench.plan.sets.get(bench.selected) is some(set) {
          <Dimension set={set} camera={camera}/>
        }
        <Rulers camera={camera} frame={frame}/>
      </svg>
      if not bench.can_undo and not bench.coils.is_empty() {
        <p class="hint">"Drag a coil sideways to move it, or up and down to resize it."</p>
      }
      <div class="zoom">
        <buttons.Buttons
          can_zoom_in={true}
          can_zoom_out={true}
          on.zoom={if value == 0.0 { viewport.fit() } else { viewport.zoom(value) }}
        />
      </div>
    </div>
    <Legend/>
  </figure>
}

view Contents() {
  for i, support in bench.experiment.supports key i { <SupportShape support={support}/> }
  if bench.review.running is some(running) {
    <FieldLines plan={bench.plan} probe={running.probe}/>
    <EvenRegion plan={bench.plan} probe={running.probe} is_rough={bench.is_dragging}/>
  }
  <SampleShape sample={bench.experiment.sample}/>
  if bench.review.running is some(running) { <CheckedPoints survey={running.survey}/> }
  for index, named in bench.coils {
    <MovableCoil named={named} is_blocked={bench.review.obstacles[index] is not none}/>
  }
}

view MovableCoil(named: Named, is_blocked: Bool) {
  <g
    class="coil"
    class.selected={named.set == bench.selected}
    class.blocked={is_blocked}
    tabindex="0"
    role="slider"
    aria-label="Coil {named.name} in the drawing"
    aria-valuemin="-2000"
    aria-valuemax="2000"
    aria-valuenow={mm(named.coil.position)}
    aria-valuetext="At {named.coil.position} mm, with a radius of {named.coil.radius} mm"
    on.focus={bench.select(named.set)}
    on.pointerdown={viewport.press_coil(named)}
    on.keydown={nudge(named, event)}
  >
    <CoilShape coil={named.coil} experiment={bench.experiment}/>
  </g>
}

// The arrows move a coil by a tenth of a millimeter, or by a whole one with Shift.
fn nudge(named: Named, key: KeyEvent) {
  if key.ctrl or key.alt or key.meta { return }
  step = if key.shift { 1.0 } else { 0.1 }
  (along, outward) = match key.key {
    "ArrowLeft" => (-step, 0.0)
    "ArrowRight" => (step, 0.0)
    "ArrowDown" => (0.0, -step)
    "ArrowUp" => (0.0, step)
    else => return
  }

  key.prevent_default()
  position = nearest_position(mm(named.coil.position) + along)
  radius = nearest_length(mm(named.coil.radius) + outward)
  bench.change(plan => plan.place(named.set, position, radius))
}
