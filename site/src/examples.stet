// Experiments to start from.
import ./rules/coil { Coil, CoilSet }
import ./rules/experiment { Experiment, Sample, Side, Supply, Support }
import ./rules/lengths { Distance, Length, Position }
import ./rules/plan { Plan }
import ./rules/winding { Channel, Winding }
import ./rules/wire { Wire }

pub table Example | title: Str {
  vapor_cell      | "Vapor cell, with a pair of coils"
  cryostat        | "Cryostat, with four coils"
  flow_tube       | "Flow tube, in a solenoid"
  empty           | "Empty bench"
}

pub fn Example.plan(self) -> Plan {
  match self {
    :vapor_cell => vapor_cell()
    :cryostat => cryostat()
    :flow_tube => flow_tube()
    :empty => Plan { experiment: Experiment { ..vapor_cell().experiment, supports: [] }, sets: [] }
  }
}

// Whether a plan has to be kept when another is opened in its place.
pub fn is_worth_keeping(replaced: Plan, opened: Plan) -> Bool {
  // A plan that isn't kept can still be had, from the bench or from the menu.
  claim result or replaced == opened or any example: Example { replaced == example.plan() }

  // Looking through the examples can't push hers out, and nor can opening the same plan again.
  claim every example: Example {
    if replaced == example.plan() { not result }
  }

  claim if replaced == opened { not result }

  replaced != opened and Example.all.all(example => example.plan() != replaced)
}

// The first visit opens on this. Its coils are a little too far apart, which leaves something to
// do.
pub fn vapor_cell() -> Plan {
  Plan {
    experiment: Experiment {
      field: 2,
      tolerance: 0.5,
      sample: Sample { shape: :cylinder, diameter: 25, length: 50 },
      supports: [
        support("Post", :below, position: 0, length: 12.7, offset: 12.5, thickness: 137.5),
        support("Polarizer", :around, position: -150, length: 12, offset: 11, thickness: 16),
        support("Photodiode", :around, position: 155, length: 30, offset: 0, thickness: 18),
      ],
      axis_height: 150,
      spacing_error: 0.5,
      former_wall: 2,
      supply: Supply { amps: 3, volts: 30, watts: 90 },
      cooling: :still_air,
      hottest: 60,
    },
    sets: [pair(57, radius: 95, winding: wound(:awg18, width: 16, depth: 14, turns: 168))],
  }
}

fn cryostat() -> Plan {
  winding = wound(:awg16, width: 19.4, depth: 19.4, turns: 196)
  Plan {
    experiment: Experiment {
      field: 5,
      tolerance: 0.25,
      sample: Sample { shape: :sphere, diameter: 70, length: 70 },
      supports: [
        support("Cold finger", :above, position: 0, length: 36, offset: 35, thickness: 215),
        support("Pump line", :around, position: 200, length: 220, offset: 16, thickness: 4),
      ],
      axis_height: 180,
      spacing_error: 0.3,
      former_wall: 3,
      supply: Supply { amps: 5, volts: 60, watts: 200 },
      cooling: :fan,
      hottest: 60,
    },
    sets: [pair(40.3, radius: 135, winding: winding), pair(122.4, radius: 101, winding: winding)],
  }
}

// The small pair at the ends makes up for the solenoid's falling field.
fn flow_tube() -> Plan {
  solenoid = Coil {
    position: 0,
    radius: 32,
    winding: wound(:awg18, width: 222, depth: 4.5, turns: 800),
  }

  Plan {
    experiment: Experiment {
      field: 8,
      tolerance: 0.5,
      sample: Sample { shape: :cylinder, diameter: 16, length: 110 },
      supports: [
        support("Inlet", :around, position: -120, length: 130, offset: 3, thickness: 2),
        support("Outlet", :around, position: 120, length: 130, offset: 3, thickness: 2),
      ],
      axis_height: 70,
      spacing_error: 0.5,
      former_wall: 2,
      supply: Supply { amps: 3, volts: 30, watts: 90 },
      cooling: :still_air,
      hottest: 70,
    },
    sets: [
      CoilSet { coil: solenoid, is_pair: false },
      pair(103.3, radius: 39, winding: wound(:awg18, width: 15.6, depth: 5.6, turns: 61)),
    ],
  }
}

fn support(
  name: Str,
  side: Side,
  position: Position,
  length: Length,
  offset: Distance,
  thickness: Length,
) -> Support {
  Support { name, side, position, length, offset, thickness }
}

fn pair(position: Position, radius: Length, winding: Winding) -> CoilSet {
  CoilSet { coil: Coil { position, radius, winding }, is_pair: true }
}

fn wound(wire: Wire, width: Length, depth: Length, turns: Int) -> Winding {
  Winding.of(wire, Channel { width, depth }, turns) else panic("an example's turns don't fit")
}
