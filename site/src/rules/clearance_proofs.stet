// What a clear layout means on the bench, said point by point and without the boxes that the code
// uses. Lengths here are in microns, and a point is `z` along the axis and `r` away from it.
import ./clearance { is_clear }
import ./coil { Coil }
import ./experiment { Experiment, Sample, Support }

spec fn is_in_coil(coil: Coil, shift: Int, experiment: Experiment, z: Int, r: Int) -> Bool {
  wall = experiment.former_wall.units * 100
  middle = coil.position.units * 100 + shift
  half_width = coil.winding.channel.width.units * 50 + wall
  floor = coil.radius.units * 100
  middle - half_width < z < middle + half_width
    and floor - wall < r < floor + coil.winding.channel.depth.units * 100
}

spec fn is_in_sample(sample: Sample, z: Int, r: Int) -> Bool {
  radius = sample.diameter.units * 50
  match sample.shape {
    :cylinder => -sample.length.units * 50 <= z <= sample.length.units * 50 and r <= radius
    :sphere => z * z + r * r <= radius * radius
  }
}

spec fn is_in_support(support: Support, z: Int, r: Int) -> Bool {
  middle = support.position.units * 100
  middle - support.length.units * 50 <= z <= middle + support.length.units * 50
    and support.offset.units * 100 <= r <= (support.offset.units + support.thickness.units) * 100
}

spec fn could_be_off_by(shift: Int, experiment: Experiment) -> Bool {
  -experiment.spacing_error.units * 100 <= shift <= experiment.spacing_error.units * 100
}

// However each coil is misplaced within the spacing error, no point inside it belongs to anything
// else, or lies below the top of the bench.
pub proof fn a_clear_coil_goes_through_nothing(
  coils: [Coil],
  experiment: Experiment,
  index: Size,
  shift: Int,
  z: Int,
  r: Size,
) {
  require is_clear(coils, experiment) and index < coils.size
  require could_be_off_by(shift, experiment) and is_in_coil(coils[index], shift, experiment, z, r)

  claim not is_in_sample(experiment.sample, z, r)
  claim r < experiment.axis_height.units * 100
  claim every support in experiment.supports { not is_in_support(support, z, r) }

  // Nor does it pass under a post that stands on the bench, however long that post is.
  claim every support in experiment.supports {
    if support.stands_on_bench(experiment.axis_height) {
      not is_in_support(Support { ..support, thickness: 2000 }, z, r)
    }
  }

  claim every other in 0..coils.size {
    every other_shift: Int {
      if other != index and could_be_off_by(other_shift, experiment) {
        not is_in_coil(coils[other], other_shift, experiment, z, r)
      }
    }
  }

  radius = experiment.sample.diameter.units * 50
  if z * z + r * r <= radius * radius { a_sphere_is_inside_its_cylinder(z, r, radius) }
}

proof fn a_sphere_is_inside_its_cylinder(z: Int, r: Int, radius: Int) {
  require radius >= 0 and z * z + r * r <= radius * radius
  claim -radius <= z <= radius and r <= radius
}
