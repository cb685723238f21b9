test "each family is flat along the axis, for as far as its order allows" {
  for family in Family.all {
    far = if family == :helmholtz { 0.08 } else { 0.18 }
    expect (on_axis(family, far) / on_axis(family, 0.0)).is_near(1.0, 1e-4)
  }
}

fn on_axis(family: Family, z: F64) -> F64 {
  family.rings().sum(it => {
    places: List<F64> = if it.position == 0.0 { [0.0] } else { [-it.position, it.position] }
    places.sum(at => it.turns * it.radius.powi(2) / it.radius.hypot(z - at).powi(3))
  })
}
