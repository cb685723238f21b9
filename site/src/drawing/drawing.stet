// The scale drawing of the bench.
import ../bench
import ../rules/lengths { mm }
import ./camera { Camera, Frame }
import ./marks { BenchTop, Grid, Names, Rulers }
import ./overlay { CheckedPoints, EvenRegion, Legend }
import ./parts { CoilShape, SampleShape, SupportShape }

live frame = Frame { width: 1000.0, height: 580.0 }
live camera = Camera.fitting(bench.plan, @frame)

pub view Drawing() {
  <figure class="drawing">
    <svg viewBox="0 0 {@frame.width} {@frame.height}" role="group" aria-label="Scale drawing">
      <Grid camera={@camera} frame={@frame}/>
      <BenchTop camera={@camera} frame={@frame} axis_height={mm(bench.experiment.axis_height)}/>
      <g
        class="to-scale"
        transform="translate({@camera.x} {@camera.y}) scale({@camera.scale} {-@camera.scale})"
      >
        if bench.review.running is some(running) {
          <EvenRegion plan={bench.plan} probe={running.probe}/>
        }
        for i, support in bench.experiment.supports key i { <SupportShape support={support}/> }
        <SampleShape sample={bench.experiment.sample}/>
        if bench.review.running is some(running) { <CheckedPoints survey={running.survey}/> }
        for named in bench.coils {
          <g class="coil" aria-label="Coil {named.name}">
            <CoilShape coil={named.coil} experiment={bench.experiment}/>
          </g>
        }
      </g>
      <Names plan={bench.plan} camera={@camera}/>
      <Rulers camera={@camera} frame={@frame}/>
    </svg>
    <Legend/>
  </figure>
}
