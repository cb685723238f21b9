import ./fixtures { coil_at }

test "a pair is a coil and its mirror image, from left to right" {
  for position in [Position(40), Position(-40)] {
    pair = CoilSet { coil: coil_at(position, 80), is_pair: true }
    expect pair.coils() == [coil_at(-40, 80), coil_at(40, 80)]
  }

  expect CoilSet { coil: coil_at(40, 80), is_pair: false }.coils() == [coil_at(40, 80)]
}

test "the wire's length is the sum of its turns" {
  turns = each(1..=100)
  var meters = 0.0
  for turn in 0..turns { meters += tau * (0.080555 + 0.00111 * F64(turn / 10)) }

  expect coil_at(0, 80, turns: turns).wire_meters().is_near(meters, 1e-9)
}

test "a full coil's resistance and mass come from its 53.75 m of wire" {
  coil = coil_at(0, 80)
  expect coil.mean_radius().is_near(85.55, 1e-9)
  expect coil.ohms().is_near(1.125, 0.001)
  expect coil.grams().is_near(393.5, 0.1)
}
