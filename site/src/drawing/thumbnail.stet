// A small picture of a plan, with nothing to handle.
import ../rules/plan { Plan }
import ../rules/review { probe_for }
import ./camera { Camera, Frame }
import ./overlay { EvenRegion }
import ./parts { CoilShape, SampleShape, SupportShape }

const frame = Frame { width: 300.0, height: 200.0, margin: 6.0 }

// One camera that fits them all, so that their sizes can be compared.
pub fn shared_camera(plans: [Plan]) -> Camera? {
  plans.map(plan => Camera.fitting(plan, frame)).min_by(camera => camera.scale)
}

pub view Thumbnail(plan: Plan, camera: Camera) {
  live probe = probe_for(plan.coils(), plan.experiment)

  <div class="drawing thumbnail">
    <svg viewBox="0 0 {frame.width} {frame.height}" aria-hidden="true">
      <g class="to-scale" transform={camera.transform()}>
        if @probe is some(probe) {
          <EvenRegion plan={plan} probe={probe} is_rough={true}/>
        }
        for i, support in plan.experiment.supports key i { <SupportShape support={support}/> }
        <SampleShape sample={plan.experiment.sample}/>
        for i, coil in plan.coils() key i {
          <g class="coil"><CoilShape coil={coil} experiment={plan.experiment}/></g>
        }
      </g>
    </svg>
  </div>
}
