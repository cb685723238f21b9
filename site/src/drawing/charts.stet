// Two charts of the field along the axis.
import ../figures { plain }
import ../rules/lengths { mm }
import ../rules/plan { Plan }
import ../rules/probe { Probe }
import ./camera { reach, ticks }
import ./contours { line_through }
import ./profiles { CloseUp, Curve, Sum }

// The plot's size, which leaves out its labels.
const width = 420.0
const height = 150.0

// A plot runs from -reach to reach along the axis, and from low to high.
data Plot { reach: F64, low: F64, high: F64 }

fn Plot.x(self, z: F64) -> F64 { width * (z + @reach) / (2.0 * @reach) }

fn Plot.y(self, value: F64) -> F64 { height * (@high - value) / (@high - @low) }

fn Plot.path(self, curve: Curve) -> Text {
  line_through(curve.map(((z, value)) => (@x(z), @y(value))))
}

pub view Charts(plan: Plan, probe: Probe) {
  <div class="charts">
    <SumChart plan={plan} probe={probe}/>
    <CloseUpChart plan={plan} probe={probe}/>
  </div>
}

view SumChart(plan: Plan, probe: Probe) {
  live far = 2.0 * max(reach(plan).0, reach(plan).1 / 2.0)
  live sum = Sum(probe, plan.experiment, @far)

  values = (@sum.parts.flat_map(part => part) + @sum.total).map(point => 1.1 * point.1)
  plot = Plot { reach: @far, low: min(values.min() else 0.0, 0.0), high: values.max() else 1.0 }

  <figure class="chart sum">
    <figcaption>
      <b>"The fields add up"</b>
      <span>
        "Each coil and their total along the axis, in mT"
        if plan.experiment.background != 0 { ". The total includes the background." }
      </span>
    </figcaption>
    <Axes plot={plot} plan={plan} label="Each coil's field along the axis, and their total">
      for i, part in @sum.parts key i { <path class="part" d={plot.path(part)}/> }
      <path class="total" d={plot.path(@sum.total)}/>
    </Axes>
  </figure>
}

view CloseUpChart(plan: Plan, probe: Probe) {
  live close_up = CloseUp(probe, plan.experiment)

  tolerance = 100.0 * plan.experiment.allowed_deviation()
  end = mm(plan.experiment.sample.axial_length()) / 2.0
  inside = (@close_up.lowest + @close_up.highest).filter(point => point.0.abs() <= end)
  limit = max(2.0 * tolerance, 1.2 * (inside.map(point => point.1.abs()).max() else 0.0))
  plot = Plot { reach: @close_up.reach, low: -limit, high: limit }

  <figure class="chart close-up">
    <figcaption>
      <b>"Close up"</b>
      <span>"Change from the center in %, with spacing errors shaded"</span>
    </figcaption>
    <Axes
      plot={plot}
      plan={plan}
      label="The change in the field along the axis, against the tolerance"
    >
      <rect
        class="tolerance"
        y={plot.y(tolerance)}
        width={width}
        height={plot.y(-tolerance) - plot.y(tolerance)}
      />
      <text x="4" y={plot.y(tolerance) - 4.0}>"Tolerance"</text>
      <path class="errors" d={plot.path(@close_up.lowest + @close_up.highest.reversed())}/>
      <path class="total" d={plot.path(@close_up.as_drawn)}/>
    </Axes>
  </figure>
}

view Axes(plot: Plot, plan: Plan, label: Str, children: view()) {
  end = mm(plan.experiment.sample.axial_length()) / 2.0

  <svg viewBox="-44 -16 {width + 48.0} {height + 36.0}" role="img" aria-label={label}>
    <rect class="span" x={plot.x(-end)} width={plot.x(end) - plot.x(-end)} height={height}/>
    <text class="along" x={plot.x(0.0)} y="-5">"Sample"</text>
    for i, value in ticks(plot.low, plot.high, (plot.high - plot.low) / 6.0) key i {
      <path class="rule" d="M0 {plot.y(value)}H{width}"/>
      <text class="up" x="-6" y={plot.y(value) + 4.0}>{plain(value)}</text>
    }
    for i, z in ticks(-0.93 * plot.reach, 0.8 * plot.reach, plot.reach / 5.0) key i {
      <text class="along" x={plot.x(z)} y={height + 15.0}>{plain(z)}</text>
    }
    <text class="along" x={width - 8.0} y={height + 15.0}>"mm"</text>

    // An inner svg cuts off whatever leaves the plot.
    <svg width={width} height={height}>children()</svg>
  </svg>
}
