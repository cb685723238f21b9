// How far the field at a point is from the field at the center of the sample. A change of direction
// counts as much as a change of strength.
import ./coil { Coil }
import ./field { Source }
import ./peak { Stretch, highest }
import ./sheet { Field }
import ./turns { accuracy }

// One coil's field where it's drawn, and with the coil misplaced to each side.
data Placed { drawn: Field, left: Field, right: Field }

fn placed(source: Source, error: F64, z: F64, r: F64) -> Placed {
  drawn = source.field_at(z, r)
  if error == 0.0 { return Placed { drawn, left: drawn, right: drawn } }
  Placed { drawn, left: source.field_at(z + error, r), right: source.field_at(z - error, r) }
}

fn Placed.minus(self, other: Placed) -> Placed {
  Placed {
    drawn: @drawn.minus(other.drawn),
    left: @left.minus(other.left),
    right: @right.minus(other.right),
  }
}

// What a coil is watched for: its field at the center, or how much that differs at some point.
type Watched = center | difference(z: F64, r: F64)

fn Watched.field(self, source: Source, shift: F64) -> Field {
  center = source.field_at(-shift, 0.0)
  :difference(z, r) = self else return center
  source.field_at(z - shift, r).minus(center)
}

fn Watched.is_smooth(self, source: Source, shift: F64, slide: F64, error: F64) -> Bool {
  if not source.slides_smoothly(-shift, 0.0, slide, error) { return false }
  :difference(z, r) = self else return true
  source.slides_smoothly(z - shift, r, slide, error)
}

fn Watched.skipped_ripple(self, source: Source, error: F64) -> F64 {
  center = source.skipped_ripple(0.0, 0.0, error)
  :difference(z, r) = self else return center
  center + source.skipped_ripple(z, r, error)
}

// The most that misplacing the coil changes it. That's usually at one end of the spacing error, but
// a coil that's close by can do its worst partway.
fn Placed.swing(self, watched: Watched, source: Source, error: F64) -> F64 {
  (left, right) = (@left.minus(@drawn).strength(), @right.minus(@drawn).strength())
  ripple = watched.skipped_ripple(source, error)
  if watched.is_smooth(source, 0.0, error, error) { return ripple + max(left, right) }
  ripple + highest(
    Stretch { middle: 0.0, reach: error, heights: (left, 0.0, right) },
    shift => watched.field(source, shift).minus(@drawn).strength(),
    (shift, slide) => watched.is_smooth(source, shift, slide, error),
  )
}

// The most that the field's own error could hide. A worst case uses it three times: once as drawn,
// and twice in the swing. That's under a part per million, unless the coils nearly cancel.
fn Placed.doubt(self) -> F64 { 3.0 * accuracy * @drawn.strength() }

// Fields are in tesla per ampere.
pub type Probe {
  pub readonly sources: List<Source>,
  pub readonly error: F64,
  pub readonly coil_share: F64,  // The coils make this fraction of the field at the center.
  at_center: List<Placed>,
  pub readonly center: F64,          // It's negative if the field points to the left.
  pub readonly weakest_center: F64,  // The least strength that spacing errors could leave.
}
  claim @weakest_center > 0.0

// It's none if there could be no field at the center, as when there are no coils or they cancel.
pub fn Probe.of(coils: [Coil], spacing_error: F64, coil_share: F64 = 1.0) -> Probe? {
  claim if result is some(it) { it.sources.map(source => source.coil) == coils }
  claim if result is some(it) { identical(it.error, spacing_error) }
  claim if result is some(it) { identical(it.coil_share, coil_share) }

  Probe.of_sources(coils.map(coil => Source(coil)), spacing_error, coil_share)
}

pub fn Probe.of_sources(take sources: List<Source>, spacing_error: F64, coil_share: F64) -> Probe? {
  at_center = sources.map(source => placed(source, spacing_error, 0.0, 0.0))
  center = at_center.sum(it => it.drawn.axial)
  var weakest_center = center.abs()
  for index, source in sources {
    own = at_center[index]
    weakest_center -= own.swing(:center, source, spacing_error) + own.doubt()
  }

  if not (weakest_center > 0.0) { return none }
  Probe { sources, error: spacing_error, coil_share, at_center, center, weakest_center }
}

// A quicker probe for drawing, whose readings are rougher close to a winding.
pub fn Probe.smoothed(self) -> Probe {
  sources = @sources.map(source => source.smoothed())
  Probe { ..self, at_center: sources.map(source => placed(source, @error, 0.0, 0.0)), sources }
}

// Deviations are fractions of the whole field at the center, which includes any background.
pub data Reading {
  change: F64,  // The part along the axis, as drawn. It's positive where the field is stronger.
  as_drawn: F64,
  at_worst: F64,
}

// The worst case adds the most that each coil's own error could do, so it covers every combination
// of errors without trying each one.
pub fn Probe.read(self, z: F64, r: F64) -> Reading {
  var difference = Field {}, slack = 0.0
  for index, source in @sources {
    (here, center) = (placed(source, @error, z, r), @at_center[index])
    own = here.minus(center)
    difference = difference.plus(own.drawn)
    slack += own.swing(:difference(z, r), source, @error) + here.doubt() + center.doubt()
  }

  // A background is the same everywhere, so only the coils' share of the field is uneven.
  Reading {
    change: @coil_share * difference.axial / @center,
    as_drawn: @coil_share * difference.strength() / @center.abs(),
    at_worst: @coil_share * (difference.strength() + slack) / @weakest_center,
  }
}
