import ./clearance { is_clear }
import ./fixtures { bare, coil_at }

const mixed = Plan {
  experiment: bare,
  sets: [
    CoilSet { coil: coil_at(0, 60), is_pair: false },
    CoilSet { coil: coil_at(40, 80), is_pair: true },
  ],
}

test "coils are named by their set, and from left to right" {
  named = mixed.named_coils()
  expect named.map(it => "{it.name} {it.coil.position}") == ["A 0.0", "B1 -40.0", "B2 40.0"]
  expect named.map(it => it.coil) == mixed.coils()
}

expect json.try_decode<Plan>(json.encode(mixed)) == mixed

test "new coils go where there's room, until there are eight sets" {
  var plan = Plan { experiment: bare, sets: [] }
  for count in 1..=9 {
    plan.add_set(is_pair: count % 2 == 0)
    expect plan.sets.size == min(count, 8)
    expect is_clear(plan.coils(), bare)
  }
}

test "splitting a pair leaves its coils where they were" {
  var plan = mixed
  plan.split_pair(0)
  expect plan == mixed
  plan.split_pair(1)
  expect plan.coils() == mixed.coils()
  expect plan.named_coils().map(it => it.name) == ["A", "B", "C"]
}

test "the coils are each set's own and its twin, with their directions" (
  choices: List<(Position, Bool, Bool)>,
) {
  var plan = Plan { experiment: bare, sets: [] }, expected = List<Coil>()
  for index, (position, is_pair, is_reversed) in choices[..min(choices.size, 8)] {
    coil = Coil { ..coil_at(position, Length(50 + index), turns: 1 + index), is_reversed }
    plan.sets.push(CoilSet { coil, is_pair })
    places: List<Position> = if is_pair { [-position.abs(), position.abs()] } else { [position] }
    expected.extend(places.map(place => Coil { ..coil, position: place }))
  }

  expect plan.coils() == expected and plan.named_coils().map(it => it.coil) == expected
}
