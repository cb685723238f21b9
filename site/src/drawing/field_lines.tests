import ../examples

// The flux through a disc, apart from a constant factor.
fn flux(sources: [Source], z: F64, radius: F64) -> F64 {
  rings = List.filled_by(200, ring => (F64(ring) + 0.5) / 200.0 * radius)
  radius * rings.sum(r => r * total_field(sources, z, r).axial)
}

test "a field line encloses the same flux all along its length" {
  plan = examples.vapor_cell()
  sources = plan.coils().map(coil => Source(coil))
  lines = field_lines(plan, sources)
  expect lines.size == 6
  for line in lines[..3] {
    (_, start) = line[line.size / 2]
    (z, r) = line[line.size / 2 + 40]
    expect z > 80.0 and (flux(sources, z, r) / flux(sources, 0.0, start)).is_near(1.0, 0.002)
  }
}
