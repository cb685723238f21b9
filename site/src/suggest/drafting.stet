// Turns a family's thin rings into real coils, with wire and turns that suit the supply.
import ../rules/coil { Coil, CoilSet, coils_of }
import ../rules/experiment { Experiment, Limit, Rating, Supply }
import ../rules/lengths { mm, nearest_length, nearest_position }
import ../rules/load { can_run }
import ../rules/review { probe_for }
import ../rules/spools { has_wire_for, usable_wires }
import ../rules/winding { Channel, Winding, room_for }
import ../rules/wire { Wire }
import ./burden { effort }
import ./families { Family, Ring }

// The coils reach `size` millimeters from the axis. They leave something to spare if they can.
pub fn draft(family: Family, size: F64, experiment: Experiment) -> List<CoilSet>? {
  if cheapest(family, size, with_headroom(experiment)) is some(sets) { return sets }
  cheapest(family, size, experiment)
}

fn with_headroom(experiment: Experiment) -> Experiment {
  Supply { amps, volts, watts } = experiment.supply
  Experiment {
    ..experiment,
    supply: Supply { amps: most_of(amps), volts: most_of(volts), watts: most_of(watts) },
    hottest: max(20 + (experiment.hottest - 20) * 2 / 3, 25),
  }
}

fn most_of(limit: Limit) -> Limit { Rating.units(max(limit.units * 4 / 5, 1)) }

fn cheapest(family: Family, size: F64, experiment: Experiment) -> List<CoilSet>? {
  usable_wires(experiment.spools)
    .filter_map(wire => fewest_turns(family, size, wire, experiment))
    .min_by(sets => effort(coils_of(sets)))
}

// Fewer turns than this across a channel couldn't be shared out in a family's ratios.
const fewest_across = 5

fn fewest_turns(family: Family, size: F64, wire: Wire, experiment: Experiment) -> List<CoilSet>? {
  var across = fewest_across
  while F64(across) * wire.outer_mm() < size / 3.0 {
    sets = family.rings().map(ring => wind(ring, size, wire, across))
    coils = coils_of(sets)
    if not has_wire_for(coils, experiment.spools) { return none }
    probe = try probe_for(coils, experiment)
    if can_run(coils, probe, experiment) { return sets }
    across += 1 + across / 16
  }

  none
}

// The coil with the most turns has a square channel, with `across` turns each way.
fn wind(ring: Ring, size: F64, wire: Wire, across: Int) -> CoilSet {
  side = room_for(across, wire)
  turns = (ring.turns * F64(across * across)).round().to_int_clamped(1, across * across)
  largest_radius = size - mm(side) / 2.0
  depth = mm(room_for(turns.ceil_div(across), wire))
  coil = Coil {
    position: nearest_position(ring.position * largest_radius),
    radius: nearest_length((ring.radius * largest_radius - depth / 2.0 + 0.01).floor()),
    winding: Winding.of(wire, Channel { width: side, depth: side }, turns) else panic("they fit"),
  }

  CoilSet { coil: trimmed(coil), is_pair: ring.position != 0.0 }
}

// The same coil, in a channel that's no deeper than its layers.
pub fn trimmed(coil: Coil) -> Coil {
  winding = coil.winding
  channel = Channel { ..winding.channel, depth: room_for(winding.layers().count(), winding.wire) }
  Coil { ..coil, winding: winding.rewound(winding.wire, channel) else panic("a layer fits") }
}
