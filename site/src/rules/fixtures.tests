// Coils and an experiment for the tests of the rules.
import ./coil { Coil }
import ./experiment { Experiment, Sample, Supply }
import ./lengths { Length, Position }
import ./winding { Channel, Winding }
import ./wire { Wire }

pub fn coil_at(
  position: Position,
  radius: Length,
  turns: Int = 100,
  width: Length = 11.1,
  depth: Length = 11.1,
  wire: Wire = :awg18,
) -> Coil {
  winding = Winding.of(wire, Channel { width, depth }, turns) else panic("the turns don't fit")
  Coil { position, radius, winding }
}

// A small sample with nothing round it, and a supply with plenty to spare.
pub const bare = Experiment {
  field: 1,
  tolerance: 0.1,
  sample: Sample { shape: :cylinder, diameter: 20, length: 20 },
  supports: [],
  axis_height: 300,
  spacing_error: 0,
  former_wall: 2,
  supply: Supply { amps: 5, volts: 30, watts: 150 },
  cooling: :still_air,
  hottest: 60,
}
