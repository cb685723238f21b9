// The field changes fastest near the end of a winding, so a cylinder's side needs more points
// there. Lengths are in ticks, which are 240ths of a millimeter, so that each slice is at a whole
// one.
import ./coil { Coil }
import ./experiment { Sample }
import ./lattice { Point, is_near }
import ./lengths { mm }

// Points that are 0.1 mm apart are always close enough.
const finest = 24

// Where some layers stop, and how far their nearest wire is from the sample's radius.
pub data End { z: Int, out: Int }

// A part layer stops short of the full ones, so it has ends of its own.
pub fn ends_of(coils: [Coil], sample: Sample) -> List<End> {
  coils.flat_map(coil => {
    layers = coil.winding.layers()
    ends_of_layers(coil, 0, layers.full, layers.turns_each, sample)
      + ends_of_layers(coil, layers.full, 1, layers.left_over, sample)
  })
}

fn ends_of_layers(coil: Coil, first: Int, count: Int, across: Int, sample: Sample) -> List<End> {
  if count == 0 or across == 0 { return [] }
  floor = 24 * coil.radius.units - 12 * sample.diameter.units
  lowest = floor + half_turns(2 * first + 1, coil)
  highest = floor + half_turns(2 * (first + count) - 1, coil)
  out = max(max(lowest, -highest), 0)
  (middle, reach) = (24 * coil.position.units, half_turns(across, coil))
  [End { z: middle - reach, out }, End { z: middle + reach, out }]
}

fn half_turns(count: Int, coil: Coil) -> Int { count * coil.winding.wire.outer * 120 / 1000 }

// The places to add between two others. The gap is halved until each part is no longer than its
// distance from every end, divided by `fineness`.
pub fn places_between(from: Int, to: Int, ends: [End], fineness: Int) -> List<Int> {
  require from < to and fineness > 0
  claim every place in result { from < place < to }
  claim if fineness == 8 {
    every z in from..=to {
      stands_for(from, z, ends)
        or stands_for(to, z, ends)
        or any place in result { stands_for(place, z, ends) }
    }
  }

  gap = to - from
  is_short = ends.all(end => fineness * gap <= max(max(from - end.z, end.z - to), end.out))
  if is_short or gap <= finest { return [] }
  middle = (from + to) / 2
  places_between(from, middle, ends, fineness)
    + [middle]
    + places_between(middle, to, ends, fineness)
}

// It's within 0.05 mm of the spot at `z`, or else 16 times as near to it as any end is.
pub spec fn stands_for(place: Int, z: Int, ends: [End]) -> Bool {
  miss = (place - z).abs()
  miss <= 12 or every end in ends { 16 * miss <= max((end.z - z).abs(), end.out) }
}

pub fn is_under_a_coil(place: Int, coils: [Coil]) -> Bool {
  coils.any(coil => 24 * coil.position.units == place)
}

// Where a cylinder's slices are too far apart to follow a coil's ends, in 240ths of a millimeter.
pub fn places_near_ends(sample: Sample, coils: [Coil]) -> List<Int> {
  spec length = sample.length.units
  claim every z in -12 * length..=12 * length {
    (any slice in -12..=12 { stands_for(slice * length, z, ends_of(coils, sample)) })
      or any place in result { stands_for(place, z, ends_of(coils, sample)) }
  }

  (ends, step) = (ends_of(coils, sample), sample.length.units)
  var places = List<Int>()
  for slice in -12..12 {
    invariant slice == -12 or every z in -12 * length..=slice * length {
      (any other in -12..=12 { stands_for(other * length, z, ends) })
        or any place in places { stands_for(place, z, ends) }
    }

    places.extend(places_between(slice * step, (slice + 1) * step, ends, 8))
  }

  places
}

pub fn point_on_side(sample: Sample, place: Int) -> Point {
  claim if place.abs() <= 12 * sample.length.units {
    is_near(result, F64(place) / 240.0, F64(sample.diameter.units) / 20.0)
  }

  Point { z: F64(place) / 240.0, r: mm(sample.diameter) / 2.0, volume: 0.0 }
}
