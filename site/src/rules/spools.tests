import json
import ../examples
import ./fixtures { any_coil, coil_at }
import ./model { tenths_needed }
import ./plan { Plan }

// The pair is 107.31 m a coil, and the small coil is 3.16 m.
fn pair_and_small_coil() -> List<Coil> {
  [coil_at(100, 50, turns: 10, width: 6, depth: 1, wire: :awg24)] + examples.vapor_cell().coils()
}

test "each coil is rounded up and gets its own leads, and the thickest gauge comes first" {
  expect needs(pair_and_small_coil())
    == [Need { wire: :awg18, length: 216.8 }, Need { wire: :awg24, length: 4.2 }]
  expect needs([]) == []
}

test "exactly enough is enough, and a gauge that isn't listed is short by its whole need" {
  coils = pair_and_small_coil()
  (thick, thin) = (Spool { wire: :awg18, length: 216.8 }, Spool { wire: :awg24, length: 4.2 })
  expect has_wire_for(coils, [thin, thick]) and has_wire_for(coils, [])
  expect not has_wire_for(coils, [thick])
  expect not has_wire_for(coils, [thin, Spool { ..thick, length: 216.7 }])
  expect needs(coils).map(need => need.shortfall([thick])) == [none, some(4.2)]
  expect needs(coils)[0].shortfall([Spool { ..thick, length: 216.7 }]) == 0.1
}

test "the needs are those of the slow model, in order of thickness" (drawn: List<(Wire, [u8; 6])>) {
  coils = drawn[..min(drawn.size, 16)].map(((wire, bytes)) => any_coil(wire, bytes))
  expected = Wire.all
    .sorted_by(wire => -wire.copper)
    .map(wire => (wire, tenths_needed(wire, coils)))
    .filter(((_, tenths)) => tenths > 0)
  expect needs(coils).map(need => (need.wire, need.length.units)) == expected
}

test "a plan's spools are read back, unless they break the rules" {
  var plan = examples.vapor_cell()
  plan.experiment.spools = [
    Spool { wire: :awg22, length: 50.5 },
    Spool { wire: :awg18, length: 100 },
  ]
  text = json.encode(plan)
  expect json.try_decode<Plan>(text) == plan
  for length in ["0.1", "100000"] {
    expect json.try_decode<Plan>(text.replace("50.5", length)) is not none
  }

  for length in ["0", "-1", "100000.1", "12.34"] {
    expect json.try_decode<Plan>(text.replace("50.5", length)) is none
  }

  for gauge in ["awg18", "awg19"] {
    expect json.try_decode<Plan>(text.replace("awg22", gauge)) is none
  }
}
