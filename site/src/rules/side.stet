// The points that are added along a cylinder's side, where its slices are too far apart to follow
// the ends of the windings. A place is a distance along the axis from the center, in ticks.
import ./coil { Coil }
import ./ends { LayerEnd, ends_of }
import ./experiment { Sample }
import ./lattice { Point, is_at, is_near, steps_along }
import ./lengths { mm, ticks, ticks_per_mm }

// The fineness of the points that decide whether a layout passes.
const survey_fineness = 8

// Points that are 0.1 mm apart are always close enough.
const finest = ticks(0.1)

// The survey's places between the lattice's slices.
pub fn places_near_ends(sample: Sample, coils: [Coil]) -> List<Int> {
  spec rim = ticks(sample.length) / 2
  claim every z in -rim..=rim {
    (any along in 0..=steps_along {
      stands_for(slice_place(sample, along), z, ends_of(coils, sample), 16)
    }) or any place in result { stands_for(place, z, ends_of(coils, sample), 16) }
  }

  ends = ends_of(coils, sample)
  var places = List<Int>()
  for along in 0..steps_along {
    invariant along == 0 or every z in -rim..=slice_place(sample, along) {
      (any other in 0..=steps_along { stands_for(slice_place(sample, other), z, ends, 16) })
        or any place in places { stands_for(place, z, ends, 16) }
    }

    (from, to) = (slice_place(sample, along), slice_place(sample, along + 1))
    places.extend(places_between(from, to, ends, survey_fineness))
  }

  places
}

// The places to add between two others. The gap is halved until each part is no longer than its
// distance from every end, divided by `fineness`. No spot is over half a part from one of them.
pub fn places_between(from: Int, to: Int, ends: [LayerEnd], fineness: Int) -> List<Int> {
  require from < to and fineness > 0
  claim every place in result { from < place < to }
  claim every z in from..=to {
    stands_for(from, z, ends, 2 * fineness)
      or stands_for(to, z, ends, 2 * fineness)
      or any place in result { stands_for(place, z, ends, 2 * fineness) }
  }

  gap = to - from
  is_short = ends.all(end => fineness * gap <= max(max(from - end.z, end.z - to), end.out))
  if is_short or gap <= finest { return [] }
  middle = (from + to) / 2
  places_between(from, middle, ends, fineness)
    + [middle]
    + places_between(middle, to, ends, fineness)
}

// The place is within 0.05 mm of the spot at `z`, or else that many times nearer to it than any
// end.
spec fn stands_for(place: Int, z: Int, ends: [LayerEnd], times_nearer: Int) -> Bool {
  miss = (place - z).abs()
  miss <= ticks_per_mm / 20
    or every end in ends { times_nearer * miss <= max((end.z - z).abs(), end.out) }
}

// Where one of the lattice's slices is, counting from the left.
pub fn slice_place(sample: Sample, along: Int) -> Int {
  require 0 <= along <= steps_along
  claim if sample.shape == :cylinder { is_at(point_on_side(sample, result), sample, along, 8) }

  (along - steps_along / 2) * (ticks(sample.length) / steps_along)
}

// Such a place has a whole slice, so it needs no point of its own.
pub fn is_under_a_coil(place: Int, coils: [Coil]) -> Bool {
  coils.any(coil => ticks(coil.position) == place)
}

pub fn point_on_side(sample: Sample, place: Int) -> Point {
  claim if place.abs() <= ticks(sample.length) / 2 {
    is_near(result, F64(place) / F64(ticks_per_mm), F64(sample.diameter.units) / 20.0)
  }

  Point { z: F64(place) / F64(ticks_per_mm), r: mm(sample.diameter) / 2.0, volume: 0.0 }
}
