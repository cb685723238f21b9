// Small changes to a layout that make its field more even.
import ../rules/clearance { obstacle_for }
import ../rules/coil { Coil, CoilSet }
import ../rules/lengths { mm, nearest_position }
import ../rules/load { can_run, peak_load }
import ../rules/plan { Plan }
import ../rules/review { probe_for }
import ../rules/spools { has_wire_for }
import ../rules/winding { Winding }
import ./quick_look { unevenness }
import ./simplex { minimize }

// Something that may be changed, with the place of its set in the plan.
pub type Knob = position(Int) | turns(Int)

// A single coil at the center stays there, unless there's another single coil to balance.
pub fn position_knobs(sets: [CoilSet]) -> List<Knob> {
  claim result.all(knob => knob is :position(_))

  is_symmetric = sets.all(set => set.is_pair or set.coil.position == 0)
  var knobs = List<Knob>()
  for index, set in sets {
    if set.is_pair or not is_symmetric { knobs.push(:position(index)) }
  }

  knobs
}

// A search can stall, so a second one starts with smaller steps from where the first ended.
pub fn tuned(plan: Plan, knobs: [Knob]) -> Plan {
  claim identical(result.experiment, plan.experiment)
  claim if knobs.all(knob => knob is :position(_)) { is_only_moved(plan.sets, result.sets) }

  var values = starting_values(plan, knobs)
  for share in [0.06, 0.015] {
    steps = knobs.map(knob => share * size_of(plan, knob))
    values = minimize(values, steps, 15 * knobs.size, it => cost(turned(plan, knobs, it), knobs))
  }

  turned(plan, knobs, values)
}

// Moving coils takes no wire, so the spools only matter if turns may be added.
fn cost(plan: Plan, knobs: [Knob]) -> F64 {
  is_rewound = knobs.any(knob => knob is :turns(_))
  if is_rewound and not has_wire_for(plan.coils(), plan.experiment.spools) { return F64.infinity() }
  unevenness(plan)
}

const places_scanned = 40

// The search has no slope to follow from a layout that can't be built. So until it can, each set in
// turn goes to the best of many places. A second round helps sets that were in each other's way.
fn starting_values(plan: Plan, knobs: [Knob]) -> List<F64> {
  var values = knobs.map(knob => value_of(plan, knob))
  for _ in 0..2 {
    for index, knob in knobs {
      trial = turned(copy plan, knobs, values)
      if unevenness(trial).is_finite() { return values }
      if knob is :position(set) { values[index] = best_place(trial, set) }
    }
  }

  values
}

fn best_place(plan: Plan, index: Int) -> F64 {
  // Further out than this, a coil adds little to the field at the center.
  set = plan.sets[index]
  widest = plan.sets.map(it => mm(it.coil.winding.channel.width)).max() else panic("it has a set")
  far = 1.5 * mm(set.coil.radius) + widest / 2.0

  var places: List<F64> = [mm(set.coil.position)]
  for step in (if set.is_pair { 0 } else { -places_scanned })..=places_scanned {
    places.push(far * F64(step) / F64(places_scanned))
  }

  places.min_by(it => faults(turned(copy plan, [:position(index)], [it])))
    else panic("it has a place")
}

// In order of importance: the coils that are blocked, the current if it's too much, and unevenness.
fn faults(plan: Plan) -> (Int, F64, F64) {
  (coils, experiment) = (plan.coils(), plan.experiment)
  var blocked = 0
  for index in 0..coils.size {
    if obstacle_for(coils, index, experiment) is not none { blocked += 1 }
  }

  probe = probe_for(coils, experiment) else return (blocked, F64.infinity(), F64.infinity())
  if can_run(coils, probe, experiment) { return (blocked, 0.0, unevenness(plan)) }
  (blocked, peak_load(coils, probe, experiment).amps, F64.infinity())
}

// They're the same coils, apart from where they are along the axis.
pub spec fn is_only_moved(before: [CoilSet], after: [CoilSet]) -> Bool {
  after.size == before.size and every index, set in before {
    after[index]
      == CoilSet { ..set, coil: Coil { ..set.coil, position: after[index].coil.position } }
  }
}

fn value_of(plan: Plan, knob: Knob) -> F64 {
  match knob {
    :position(set) => mm(plan.sets[set].coil.position)
    :turns(set) => F64(plan.sets[set].coil.winding.turns)
  }
}

fn size_of(plan: Plan, knob: Knob) -> F64 {
  match knob {
    :position(set) => mm(plan.sets[set].coil.radius)
    :turns(_) => value_of(plan, knob)
  }
}

// Every value is rounded to one that can be built, so what's judged is what would be made.
fn turned(take plan: Plan, knobs: [Knob], values: [F64]) -> Plan {
  claim identical(result.experiment, old plan.experiment)
  claim if knobs.all(knob => knob is :position(_)) { is_only_moved(old plan.sets, result.sets) }

  for index, knob in knobs {
    match knob {
      :position(set) => plan.sets[set].coil.position = nearest_position(values[index])
      :turns(set) => {
        edit winding = plan.sets[set].coil.winding
        turns = values[index].round().to_int_clamped(1, winding.capacity())
        winding = Winding.of(winding.wire, winding.channel, turns) else panic("it's been clamped")
      }
    }
  }

  plan
}
