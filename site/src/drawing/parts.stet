// The things on the bench, cut through the axis. These views draw in millimeters, with y upward.
import ../rules/clearance { former_box, sample_box, support_box }
import ../rules/coil { Coil }
import ../rules/experiment { Experiment, Sample, Support }
import ../rules/lengths { mm }
import ./camera { Extent }

pub view SampleShape(sample: Sample) {
  box = Extent(sample_box(sample))

  <rect
    class="sample"
    x={box.left}
    y={-box.outer}
    width={box.width()}
    height={2.0 * box.outer}
    rx={if sample.shape == :sphere { box.outer } else { 0.0 }}
  />
}

pub view SupportShape(support: Support) {
  box = Extent(support_box(support))

  <g class="support">
    if support.side != :below {
      <rect x={box.left} y={box.inner} width={box.width()} height={box.outer - box.inner}/>
    }
    if support.side != :above {
      <rect x={box.left} y={-box.outer} width={box.width()} height={box.outer - box.inner}/>
    }
    if support.side == :around {
      <rect
        class="far-side"
        x={box.left}
        y={-box.inner}
        width={box.width()}
        height={2.0 * box.inner}
      />
    }
  </g>
}

// A coil is cut twice, above the axis and below it, and its far side shows between the cuts.
pub view CoilShape(coil: Coil, experiment: Experiment) {
  former = Extent(former_box(coil, experiment))

  <rect
    class="far-side"
    x={former.left}
    y={-former.inner}
    width={former.width()}
    height={2.0 * former.inner}
  />
  <CoilCut coil={coil} former={former}/>
  <g transform="scale(1 -1)"><CoilCut coil={coil} former={former}/></g>
}

view CoilCut(coil: Coil, former: Extent) {
  channel = coil.winding.channel
  pitch = coil.winding.wire.outer_mm()

  <rect
    class="former"
    x={former.left}
    y={former.inner}
    width={former.width()}
    height={former.outer - former.inner}
  />
  <rect
    class="channel"
    x={mm(coil.position) - mm(channel.width) / 2.0}
    y={mm(coil.radius)}
    width={mm(channel.width)}
    height={mm(channel.depth)}
  />

  // A dash of no length with a round cap is a dot, so each layer's line becomes its turns.
  <path class="turns" d={layer_lines(coil)} stroke-width={pitch} stroke-dasharray="0 {pitch}"/>
}

// A line for each layer, from the center of its first turn to just past the center of its last.
fn layer_lines(coil: Coil) -> Text {
  layers = coil.winding.layers()
  pitch = coil.winding.wire.outer_mm()
  var path = ""
  for layer in 0..layers.count() {
    turns = if layer < layers.full { layers.turns_each } else { layers.left_over }
    span = F64(turns - 1) * pitch
    start = mm(coil.position) - span / 2.0
    path.add("M{start.to_fixed(3)} {coil.layer_radius(F64(layer)).to_fixed(3)}")
    path.add("h{(span + 0.01).to_fixed(3)}")
  }

  path
}
