import ./fixtures { coil_at }

test "a pair is a coil and its mirror image, from left to right" {
  for position in [Position(40), Position(-40)] {
    pair = CoilSet { coil: coil_at(position, 80), is_pair: true }
    expect pair.coils() == [coil_at(-40, 80), coil_at(40, 80)]
  }

  expect CoilSet { coil: coil_at(40, 80), is_pair: false }.coils() == [coil_at(40, 80)]
}

test "the wire's length is the sum of its turns" {
  turns = each(1..=100)
  var meters = 0.0
  for turn in 0..turns { meters += tau * (0.080555 + 0.00111 * F64(turn / 10)) }

  expect coil_at(0, 80, turns: turns).wire_meters().is_near(meters, 1e-9)
}

test "a full coil's resistance and mass come from its 53.75 m of wire" {
  coil = coil_at(0, 80)
  expect coil.mean_radius().is_near(85.55, 1e-9)
  expect coil.ohms().is_near(1.125, 0.001)
  expect coil.grams().is_near(393.5, 0.1)
}

test "the overall length runs between the furthest edges, whichever coils have them" {
  (long, short) = (coil_at(0, 20, width: 200), coil_at(96, 40, turns: 10, width: 9))
  expect overall_length([short, long]) == 201
  expect overall_length([long, Coil { ..short, position: 95.9 }]) == 200
  expect overall_length([long, Coil { ..short, position: -50 }]) == 200
  expect overall_length([short]) == 9 and overall_length([]) == 0
}
