// Lines that follow the field, above the axis. They show its direction, and not its strength.
import ../rules/field { Source, total_field }
import ../rules/lengths { mm }
import ../rules/plan { Plan }
import ./camera { reach }

// Each line crosses the sample's plane at one of these shares of the smallest coil's radius.
const starts = [0.15, 0.3, 0.45, 0.6, 0.75, 0.9]

// It takes this many steps to go from the center to the furthest coil.
const steps_to_edge = 40.0
const most_steps = 110

pub fn field_lines(plan: Plan, sources: [Source]) -> List<List<(F64, F64)>> {
  bore = plan.coils().map(coil => mm(coil.radius)).min() else return []
  (along, out) = reach(plan)
  step = max(along, out) / steps_to_edge
  starts.map(share => {
    follow(sources, share * bore, -step).reversed() + follow(sources, share * bore, step)[1..]
  })
}

// Follows the field from the sample's plane, until it comes back there. A step may be negative.
fn follow(sources: [Source], start: F64, step: F64) -> List<(F64, F64)> {
  var points: List<(F64, F64)> = [(0.0, start)]
  var z = 0.0, r = start
  for _ in 0..most_steps {
    // Lines straighten out beyond the coils, so the steps grow there.
    length = step * (z.hypot(r) / (steps_to_edge * step)).powi(2).clamp(1.0, 6.0)
    (half_z, half_r) = stride(sources, z, r, length / 2.0) else break
    (dz, dr) = stride(sources, z + half_z, r + half_r, length) else break
    if z * (z + dz) < 0.0 {
      points.push((0.0, r - dr * z / dz))
      break
    }

    (z, r) = (z + dz, r + dr)
    points.push((z, r))
  }

  points
}

fn stride(sources: [Source], z: F64, r: F64, length: F64) -> (F64, F64)? {
  field = total_field(sources, z, r)
  if r < 0.0 or field.strength() == 0.0 { return none }
  (length * field.axial / field.strength(), length * field.radial / field.strength())
}
