import ./fixtures { bare, coil_at }

const mixed = Plan {
  experiment: bare,
  sets: [
    CoilSet { coil: coil_at(0, 60), is_pair: false },
    CoilSet { coil: coil_at(40, 80), is_pair: true },
  ],
}

test "coils are named by their set, and from left to right" {
  named = mixed.named_coils()
  expect named.map(it => "{it.name} {it.coil.position}") == ["A 0.0", "B1 -40.0", "B2 40.0"]
  expect named.map(it => it.coil) == mixed.coils()
}

expect json.try_decode<Plan>(json.encode(mixed)) == mixed
