// The kinds of layout that can be suggested.
import ../rules/coil { Coil, CoilSet }
import ../rules/experiment { Experiment }
import ../rules/lengths { Mm }
import ./families { Family }

pub type Design = classic(Family) | fitted_pair | solenoid | solenoid_with_ends

// They're tried and shown in this order.
pub fn all_designs() -> List<Design> {
  Family.all.map(it => Design.classic(it)) + [:fitted_pair, :solenoid, :solenoid_with_ends]
}

pub fn Design.title(self) -> Str {
  match self {
    :classic(family) => family.title
    :fitted_pair => "Fitted pair"
    :solenoid => "Solenoid"
    :solenoid_with_ends => "Solenoid with end coils"
  }
}

pub fn Design.summary(self) -> Str {
  match self {
    :classic(family) => family.summary
    :fitted_pair => "Two matching coils, shaped to the room and the field."
    :solenoid => "One long coil, which the sample slides into."
    :solenoid_with_ends => "A solenoid, with a pair that evens out its ends."
  }
}

// The least inner radius at which the sample slides through a coil's former, with 1 mm all round.
pub fn least_radius(experiment: Experiment) -> Mm {
  Mm.units(experiment.sample.diameter.units.ceil_div(2)) + 1 + experiment.former_wall
}

// Whether the coils are what a card with this design's title promises. A classic design is tuned
// away from its ideal, so it has no exact shape.
pub fn Design.describes(self, sets: [CoilSet], experiment: Experiment) -> Bool {
  claim if result and self == :fitted_pair { sets.size == 1 and sets[0].is_pair }
  claim if result and self is :solenoid | :solenoid_with_ends {
    sets.size == (if self == :solenoid { 1 } else { 2 })
      and is_full_and_long(sets[0])
      and sets[1..].all(set => set.is_pair)
      and every set in sets { lets_sample_in(set.coil, experiment) }
  }

  match (self, sets) {
    (:classic(_), _) => true
    (:fitted_pair, [pair]) => pair.is_pair
    (:solenoid, [middle]) => is_solenoid(middle, experiment)
    (:solenoid_with_ends, [middle, ends]) =>
      is_solenoid(middle, experiment) and is_end_pair(ends, middle.coil, experiment)
    else => false
  }
}

fn is_solenoid(set: CoilSet, experiment: Experiment) -> Bool {
  coil = set.coil
  not set.is_pair
    and coil.position == 0
    and coil.winding.turns == coil.winding.capacity()
    and coil.winding.channel.width.units >= 2 * coil.radius.units
    and coil.radius >= least_radius(experiment)
}

// End coils are nearer the solenoid's ends than its middle, and let the sample through as well.
fn is_end_pair(set: CoilSet, solenoid: Coil, experiment: Experiment) -> Bool {
  set.is_pair
    and 4 * set.coil.position.units >= solenoid.winding.channel.width.units
    and set.coil.radius >= least_radius(experiment)
}

// It's one coil at 0, with no part layer, in a channel that's as wide as its inner diameter or
// more.
spec fn is_full_and_long(set: CoilSet) -> Bool {
  winding = set.coil.winding
  not set.is_pair
    and set.coil.position == 0
    and winding.layers().left_over == 0
    and winding.channel.width.units >= 2 * set.coil.radius.units
}

// The former's bore is at least 2 mm wider than the sample.
spec fn lets_sample_in(coil: Coil, experiment: Experiment) -> Bool {
  2 * (coil.radius.units - experiment.former_wall.units) >= experiment.sample.diameter.units + 20
}
