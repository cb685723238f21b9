test "a cylinder's points reach its rims, and their volumes add up to its own" {
  points = sample_points(Sample { shape: :cylinder, diameter: 20, length: 60 })
  for z in [-30.0, 0.0, 30.0] {
    for r in [0.0, 10.0] { expect points.any(point => point.z == z and point.r == r) }
  }

  expect points.all(point => point.z.abs() <= 30.0 and 0.0 <= point.r <= 10.0)
  expect points.sum(point => point.volume).is_near(6000.0 * pi, 1e-6)
}

test "a sphere's points reach its surface, and their volumes add up to its own" {
  points = sample_points(Sample { shape: :sphere, diameter: 60, length: 5 })
  expect points.count(point => point.z.hypot(point.r).is_near(30.0, 1e-9)) == 25
  expect points.all(point => point.z.hypot(point.r) <= 30.000001)
  expect points.any(point => point.z == -30.0) and points.any(point => point.z == 30.0)
  expect points.sum(point => point.volume).is_near(36_000.0 * pi, 1e-6)
}

test "a sample of any size is checked out to its surface, and no further" (sample: Sample) {
  (radius, end) = (mm(sample.diameter) / 2.0, mm(sample.axial_length()) / 2.0)
  depths = sample_points(sample).map(it => match sample.shape {
    :cylinder => min(radius - it.r, end - it.z.abs())
    :sphere => radius - it.z.hypot(it.r)
  })

  expect depths.all(depth => depth >= -1e-9)
  expect depths.count(depth => depth <= 1e-9) == if sample.shape == :sphere { 25 } else { 41 }
}
