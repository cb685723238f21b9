// The points at which the sample is checked. They're the lattice, a slice under each coil, and more
// along a cylinder's side near the ends of the windings.
import ./coil { Coil }
import ./experiment { Sample }
import ./lattice { Point, sample_points }
import ./side { is_under_a_coil, places_near_ends, point_on_side }
import ./slices { added_slices, is_on_a_slice, lattice_looks_under, looks_under }

pub fn checked_points(sample: Sample, coils: [Coil]) -> List<Point> {
  claim result.size >= 225 and identical(result[..225], sample_points(sample)[..])
  claim every coil in coils { looks_under(result, coil, sample) }
  claim if sample.shape == :sphere { result.size == 225 }
  claim if sample.shape == :cylinder {
    every place in places_near_ends(sample, coils) {
      is_under_a_coil(place, coils)
        or any point in result { identical(point, point_on_side(sample, place)) }
    }
  }

  lattice = sample_points(sample)
  if sample.shape == :sphere { return lattice }
  prove every coil in coils {
    if is_on_a_slice(sample, coil.position) { looks_under(lattice, coil, sample) }
  } by {
    lattice_looks_under(coil, sample)
  }

  places = places_near_ends(sample, coils).filter(place => not is_under_a_coil(place, coils))
  lattice + added_slices(sample, coils) + places.map(place => point_on_side(sample, place))
}
