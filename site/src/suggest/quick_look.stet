// Two quick stand-ins for the full survey, which guide a search and never decide whether a layout
// passes. A field is least even on the sample's surface, so both look only there.
//
// - `unevenness` is for tuning any plan. It checks that the plan can be built, and reads the same
//   field as the survey does, so it differs from that only in having fewer points.
// - `rough_unevenness` is for scoring thousands of symmetric sketches. It checks nothing, reads a
//   smoothed field over half of the sample, and may stop early.
import ../rules/clearance { is_clear }
import ../rules/coil { Coil }
import ../rules/ends { ends_of }
import ../rules/experiment { Experiment, Sample }
import ../rules/field { Source }
import ../rules/lattice { Point, point_at, steps_along, steps_out }
import ../rules/lengths { mm }
import ../rules/load { can_run }
import ../rules/plan { Plan }
import ../rules/probe { Probe }
import ../rules/review { probe_for }
import ../rules/side { places_between, point_on_side, slice_place }
import ../rules/slices { is_between_ends, point_under }

// It's infinite if the layout can't be built.
pub fn unevenness(plan: Plan) -> F64 {
  (coils, experiment) = (plan.coils(), plan.experiment)
  if not is_clear(coils, experiment) { return F64.infinity() }
  probe = probe_for(coils, experiment) else return F64.infinity()
  if not can_run(coils, probe, experiment) { return F64.infinity() }

  // The points near the coils can be many, so those aren't read twice over in a mirror image.
  extent: Extent = if is_symmetric(coils) { :right_half } else { :whole }
  sample = experiment.sample
  worst_of(surface_points(sample, :whole) + points_near_coils(coils, sample, extent), probe)
}

fn is_symmetric(coils: [Coil]) -> Bool {
  coils.all(coil => coils.has(Coil { ..coil, position: -coil.position }))
}

// A sketch's turns are smoothed into sheets, for speed.
pub fn rough_probe(coils: [Coil], experiment: Experiment) -> Probe? {
  sources = coils.map(coil => Source(coil).smoothed())
  Probe.of_sources(sources, mm(experiment.spacing_error), experiment.coil_share())
}

// The probe is a rough one, so the ripple of the turns is added back, as it would be for a spacing
// error that spans several.
pub fn rough_unevenness(
  coils: [Coil],
  probe: Probe,
  experiment: Experiment,
  enough: F64 = F64.infinity(),
) -> F64 {
  sample = experiment.sample
  (end, radius) = (mm(sample.axial_length()) / 2.0, mm(sample.diameter) / 2.0)
  ripple = coils.sum(coil => {
    nearest = min(mm(coil.position).abs(), end)
    Source(coil).skipped_ripple(nearest, radius, 3.0 * coil.winding.wire.outer_mm())
  })

  points = surface_points(sample, :right_half) + points_near_coils(coils, sample, :right_half)
  worst_of(points, probe, enough: enough) + probe.coil_share * ripple / probe.weakest_center
}

// It stops as soon as it has found a point that's worse than `enough`.
fn worst_of(points: [Point], probe: Probe, enough: F64 = F64.infinity()) -> F64 {
  var worst = 0.0
  for point in points {
    worst = max(worst, probe.read(point.z, point.r).at_worst)
    if worst > enough { break }
  }

  worst
}

// How much of the sample's length is looked at.
type Extent = whole | right_half

table first_slice(extent: Extent) -> Int {
  :whole      => 0
  :right_half => steps_along / 2
}

// These are on every other slice of the lattice, beginning with the sample's right end.
fn surface_points(sample: Sample, extent: Extent) -> List<Point> {
  var points = List<Point>()
  for along in first_slice(extent)..=steps_along by 2 {
    first = if along == 0 or along == steps_along { 0 } else { steps_out }
    for out in first..=steps_out by 2 { points.push(point_at(sample, along, out)) }
  }

  points.reverse()
  points
}

// A cylinder's side gets a point under every coil, and more near their ends within the extent.
fn points_near_coils(coils: [Coil], sample: Sample, extent: Extent) -> List<Point> {
  if sample.shape == :sphere { return [] }

  // A coil could hide between every other slice, even if it's on one that the full survey has.
  var points = List<Point>()
  for coil in coils {
    if is_between_ends(sample, coil.position) {
      points.push(point_under(sample, coil.position, steps_out))
    }
  }

  // Each coil brings more points, and makes each one slower, so a full bench gets a coarser look.
  fineness = (16 / max(coils.size, 1)).clamp(1, 4)
  ends = ends_of(coils, sample)
  for along in first_slice(extent)..steps_along by 2 {
    (from, to) = (slice_place(sample, along), slice_place(sample, along + 2))
    points.extend(
      places_between(from, to, ends, fineness).map(place => point_on_side(sample, place))
    )
  }

  points
}
