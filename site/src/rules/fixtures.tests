// Coils, experiments and plans that several files of tests use.
import ../examples { Example }
import ./coil { Coil, CoilSet }
import ./experiment { Experiment, Fine, Sample, Supply }
import ./lengths { Length, Mm, Position }
import ./plan { Plan }
import ./probe { Probe }
import ./winding { Channel, Winding }
import ./wire { Wire }

pub fn coil_at(
  position: Position,
  radius: Length,
  turns: Int = 100,
  width: Length = 11.1,
  depth: Length = 11.1,
  wire: Wire = :awg18,
) -> Coil {
  winding = Winding.of(wire, Channel { width, depth }, turns) else panic("the turns don't fit")
  Coil { position, radius, winding }
}

pub const helmholtz = [coil_at(-42.8, 80), coil_at(42.8, 80)]

pub fn probe_of(coils: [Coil], error: F64) -> Probe {
  Probe.of(coils, error) else panic("these have a field")
}

// A byte scaled to run from `low` to `high` in equal ratios.
pub fn between(low: F64, high: F64, byte: u8) -> Int {
  (low * (high / low).pow(F64(byte) / 255.0)).round().to_int_clamped()
}

// Anything from one turn to a long solenoid or a deep disc, with up to about 1000 turns.
pub fn any_coil(wire: Wire, bytes: [u8; 6]) -> Coil {
  across = between(1.0, 300.0, bytes[0])
  stacked(wire, across, between(1.0, 1000.0 / F64(across), bytes[1]).clamp(1, 200), bytes)
}

// The same, with up to half a million turns.
pub fn any_large_coil(wire: Wire, bytes: [u8; 6]) -> Coil {
  stacked(wire, between(5.0, 700.0, bytes[0]), between(5.0, 700.0, bytes[1]), bytes)
}

fn stacked(wire: Wire, across: Int, layers: Int, bytes: [u8; 6]) -> Coil {
  coil = coil_at(
    Mm.units(Int(bytes[2]) * 4),
    Mm.units(between(10.0, 2000.0, bytes[3])),
    turns: across * layers - Int(bytes[4]) % across,
    width: Mm.units((across * wire.outer).ceil_div(100)),
    depth: Mm.units((layers * wire.outer).ceil_div(100)),
    wire: wire,
  )

  Coil { ..coil, is_reversed: bytes[5] % 2 == 1 }
}

// A small sample with nothing round it, and a supply with plenty to spare.
pub const bare = Experiment {
  field: 1,
  tolerance: 0.1,
  sample: Sample { shape: :cylinder, diameter: 20, length: 20 },
  supports: [],
  axis_height: 300,
  spacing_error: 0,
  former_wall: 2,
  supply: Supply { amps: 5, volts: 30, watts: 150 },
  cooling: :still_air,
  hottest: 60,
}

// The experiment of "Empty bench".
pub const empty = Example.empty.plan().experiment

// The first example, with its pair moved. It passes at 51 and at 52.
pub fn vapor_cell_at(position: Position, background: Fine = 0) -> Plan {
  var plan = Example.vapor_cell.plan()
  plan.sets[0].coil.position = position
  plan.experiment.background = background
  plan
}

// From the strongest background that's allowed against the coils, through 0, to the strongest along
// them.
pub fn with_background(experiment: Experiment, strength: i8) -> Experiment {
  units = (experiment.field.units - 1) * Int(strength) / if strength < 0 { 128 } else { 127 }
  Experiment { ..experiment, background: Fine.units(units) }
}

// A strong field from a small pair, whose inside is far hotter than its water-cooled surface.
pub fn water_cooled_pair() -> Plan {
  Plan {
    experiment: Experiment {
      ..bare,
      field: 50,
      tolerance: 0.5,
      sample: Sample { shape: :cylinder, diameter: 10, length: 10 },
      axis_height: 150,
      spacing_error: 0.5,
      supply: Supply { amps: 20, volts: 60, watts: 1000 },
      cooling: :water,
      hottest: 80,
    },
    sets: [CoilSet { coil: coil_at(13.9, 22), is_pair: true }],
  }
}

// A long sample in a solenoid, with one small turn round it. The slices are 25 mm apart.
pub fn solenoid_and_turn(position: Position, is_pair: Bool = false) -> Plan {
  Plan {
    experiment: Experiment {
      ..bare,
      field: 2,
      tolerance: 0.5,
      sample: Sample { shape: :cylinder, diameter: 20, length: 600 },
      axis_height: 150,
      spacing_error: 0.5,
      supply: Supply { amps: 3, volts: 30, watts: 90 },
    },
    sets: [
      CoilSet { coil: coil_at(0, 30, turns: 4000, width: 1110, depth: 4.5), is_pair: false },
      CoilSet { coil: coil_at(position, 12, turns: 1, width: 1.2, depth: 1.2), is_pair },
    ],
  }
}
