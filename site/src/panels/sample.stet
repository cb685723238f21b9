// The field that the paper gives, and the sample that has to sit in it.
import widgets/toasts
import ../bench
import ../figures
import ../rules/experiment { Experiment, Fine, Millitesla, Shape, is_weaker }
import ./inputs { NumberField }

pub view SamplePanel() {
  sample = bench.experiment.sample

  <h2>"The field in the paper"</h2>
  <div class="fields">
    <NumberField
      label="Field"
      kind={inputs.field}
      number={bench.experiment.field}
      on.set={set_fields(value, bench.experiment.background)}
      hint="That's {figures.entered(bench.experiment.field * 10)} gauss"
    />
    <NumberField
      label="Tolerance"
      kind={inputs.percent}
      number={bench.experiment.tolerance}
      on.set={bench.change_experiment(it => it.tolerance = value)}
      hint="That's {figures.entered(bench.experiment.tolerance * 10_000)} ppm"
    />
    <NumberField
      label="Background"
      kind={inputs.background}
      number={bench.experiment.background}
      on.set={set_fields(bench.experiment.field, value)}
      hint="That's {figures.entered(bench.experiment.background * 10)} gauss"
    />
  </div>
  <p class="note">
    "The current is set to give the paper's field at the center. A point is even if its field "
    "differs from the center's by no more than the tolerance, in strength and direction together."
  </p>
  <p class="note">
    "The background is the field along the axis with the coils off, and they make only the "
    "difference. It's negative if it points against their field at the center."
  </p>
  <h2>"The sample"</h2>
  <div class="fields">
    <label class="whole">
      "Shape"
      <select
        aria-label="Shape"
        value={sample.shape}
        on.change={bench.change_experiment(it => it.sample.shape = value)}
      >
        for shape in Shape.all { <option value={shape.name}>{shape.label}</option> }
      </select>
    </label>
    <NumberField
      label="Diameter"
      kind={inputs.length}
      number={sample.diameter}
      on.set={bench.change_experiment(it => it.sample.diameter = value)}
    />
    if sample.shape == :cylinder {
      <NumberField
        label="Length"
        kind={inputs.length}
        number={sample.length}
        on.set={bench.change_experiment(it => it.sample.length = value)}
      />
    }
  </div>
  <p class="note">"Every position is measured along the axis from the sample's center."</p>
}

fn set_fields(field: Millitesla, background: Fine) {
  if is_weaker(background, field) {
    bench.change_experiment(it => it = Experiment { ..it, field, background })
  } else {
    toasts.show("The background has to be weaker than the field.", kind: :warning)
  }
}
