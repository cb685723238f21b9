// The grid, the ruler and the names. These draw in the frame's units, so that text keeps its size.
import ../figures
import ../rules/clearance { former_box, sample_box, support_box }
import ../rules/coil { CoilSet }
import ../rules/lengths { mm }
import ../rules/plan { Plan }
import ./camera { Camera, Extent, Frame, ticks }

const grid_gap = 44.0
const ruler_height = 22.0

fn ticks_along(camera: Camera, frame: Frame) -> List<F64> {
  ticks(camera.z_at(0.0), camera.z_at(frame.width), grid_gap / camera.scale)
}

fn ticks_out(camera: Camera, frame: Frame) -> List<F64> {
  ticks(camera.height_at(frame.height), camera.height_at(0.0), grid_gap / camera.scale)
}

pub view Grid(camera: Camera, frame: Frame) {
  upright = ticks_along(camera, frame).map(z => "M{camera.across(z)} 0V{frame.height}")
  level = ticks_out(camera, frame).map(y => "M0 {camera.down(y)}H{frame.width}")

  <path class="grid" d={(upright + level).join("")}/>
  <path class="axis" d="M0 {camera.y}H{frame.width}"/>
}

pub view BenchTop(camera: Camera, frame: Frame, axis_height: F64) {
  top = camera.down(-axis_height)

  if top < frame.height - ruler_height {
    <rect class="bench" x="-2" y={top} width={frame.width + 4.0} height={frame.height - top + 2.0}/>
    <text class="part-name" x="64" y={top - 6.0}>"Bench"</text>
  }
}

pub view Rulers(camera: Camera, frame: Frame) {
  top = frame.height - ruler_height

  <g class="ruler-out">
    for i, y in ticks_out(camera, frame) if 12.0 < camera.down(y) < top - 8.0 key i {
      <text x="8" y={camera.down(y) - 4.0}>{figures.plain(y.abs())}</text>
    }
  </g>
  <g class="ruler-along">
    <rect y={top} width={frame.width} height={ruler_height}/>
    for i, z in ticks_along(camera, frame) if 16.0 < camera.across(z) < frame.width - 48.0 key i {
      <text x={camera.across(z)} y={top + 15.0}>{figures.plain(z)}</text>
    }
    <text x={frame.width - 18.0} y={top + 15.0}>"mm"</text>
  </g>
}

pub view Names(plan: Plan, camera: Camera) {
  sample = Extent(sample_box(plan.experiment.sample))

  <text class="part-name" x={camera.across(sample.left)} y={camera.down(sample.outer) - 7.0}>
    "Sample"
  </text>
  for i, support in plan.experiment.supports key i {
    box = Extent(support_box(support))
    if support.side == :around {
      <text class="part-name" x={camera.across(box.middle())} y={camera.down(box.outer) - 7.0}>
        {support.name}
      </text>
    } else {
      // A post is tall and thin, so its name runs along it.
      distance = (box.inner + box.outer) / 2.0
      x = camera.across(box.middle())
      y = camera.down(if support.side == :above { distance } else { -distance })
      <text class="part-name" dy="4" transform="translate({x} {y}) rotate(-90)">
        {support.name}
      </text>
    }
  }

  for named in plan.named_coils() {
    top = Extent(former_box(named.coil, plan.experiment)).outer
    <text class="coil-name" x={camera.across(mm(named.coil.position))} y={camera.down(top) - 8.0}>
      {named.name}
      if named.coil.is_reversed { " ↺" }
    </text>
  }
}

// How far apart a pair's coils are, or how far a single coil is from the center.
pub view Dimension(set: CoilSet, camera: Camera) {
  to = mm(set.coil.position)
  from = if set.is_pair { -to } else { 0.0 }

  if from == to { return }

  (left, right) = (camera.across(from), camera.across(to))
  y = camera.down(0.8 * mm(set.coil.radius))

  <g class="dimension">
    <path d="M{left} {y - 5.0}v10m0 -5H{right}m0 -5v10"/>
    <text x={(left + right) / 2.0} y={y - 6.0}>"{figures.plain((to - from).abs())} mm"</text>
  </g>
}
