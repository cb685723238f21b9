// Experiments to start from.
import ./rules/coil { Coil, CoilSet }
import ./rules/experiment { Experiment, Sample, Side, Supply, Support }
import ./rules/lengths { Distance, Length, Position }
import ./rules/plan { Plan }
import ./rules/winding { Channel, Winding }
import ./rules/wire { Wire }

// The first visit opens on this. Its coils are a little too far apart, which leaves something to
// do.
pub fn vapor_cell() -> Plan {
  Plan {
    experiment: Experiment {
      field: 2,
      tolerance: 0.5,
      sample: Sample { shape: :cylinder, diameter: 25, length: 50 },
      supports: [
        support("Post", :below, position: 0, length: 12.7, offset: 12.5, thickness: 137.5),
        support("Polarizer", :around, position: -150, length: 12, offset: 11, thickness: 16),
        support("Photodiode", :around, position: 155, length: 30, offset: 0, thickness: 18),
      ],
      axis_height: 150,
      spacing_error: 0.5,
      former_wall: 2,
      supply: Supply { amps: 3, volts: 30, watts: 90 },
      cooling: :still_air,
      hottest: 60,
    },
    sets: [pair(57, radius: 95, winding: wound(:awg18, width: 16, depth: 14, turns: 168))],
  }
}

fn support(
  name: Str,
  side: Side,
  position: Position,
  length: Length,
  offset: Distance,
  thickness: Length,
) -> Support {
  Support { name, side, position, length, offset, thickness }
}

fn pair(position: Position, radius: Length, winding: Winding) -> CoilSet {
  CoilSet { coil: Coil { position, radius, winding }, is_pair: true }
}

fn wound(wire: Wire, width: Length, depth: Length, turns: Int) -> Winding {
  Winding.of(wire, Channel { width, depth }, turns) else panic("an example's turns don't fit")
}
