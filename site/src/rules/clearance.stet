// Whether any coil runs into something. A coil is a ring, so that's decided in a plane through the
// axis, where everything is a box.
import ./coil { Coil }
import ./experiment { Experiment, Sample, Support }
import ./lengths { Allowance, microns }

// In microns. Left and right are along the axis, and inner and outer are distances from it.
pub data Box { left: Int, right: Int, inner: Int, outer: Int }

// Boxes that only touch don't overlap.
pub fn Box.overlaps(self, other: Box) -> Bool {
  @left < other.right and other.left < @right and @inner < other.outer and other.inner < @outer
}

// The channel, with a margin along the axis and another across it.
pub fn channel_box(coil: Coil, along: Allowance, across: Allowance) -> Box {
  channel = coil.winding.channel
  reach = microns(channel.width) / 2 + microns(along) + microns(across)
  Box {
    left: microns(coil.position) - reach,
    right: microns(coil.position) + reach,
    inner: microns(coil.radius) - microns(across),
    outer: microns(coil.radius) + microns(channel.depth),
  }
}

// The coil and its former, where they're drawn.
pub fn former_box(coil: Coil, experiment: Experiment) -> Box {
  channel_box(coil, 0, experiment.former_wall)
}

// Everywhere that the coil and its former could end up, given the spacing error.
pub fn swept_box(coil: Coil, experiment: Experiment) -> Box {
  channel_box(coil, experiment.spacing_error, experiment.former_wall)
}

// A sphere is given the room of the cylinder that holds it.
pub fn sample_box(sample: Sample) -> Box {
  reach = microns(sample.axial_length()) / 2
  Box { left: -reach, right: reach, inner: 0, outer: microns(sample.diameter) / 2 }
}

pub fn support_box(support: Support) -> Box {
  reach = microns(support.length) / 2
  Box {
    left: microns(support.position) - reach,
    right: microns(support.position) + reach,
    inner: microns(support.offset),
    outer: microns(support.offset) + microns(support.thickness),
  }
}

// Coils and supports are known by their places in their lists.
pub type Obstacle = sample | bench | support(Int) | coil(Int)

// The first thing that this coil could run into, if there is one.
pub fn obstacle_for(coils: [Coil], index: Size, experiment: Experiment) -> Obstacle? {
  require index < coils.size
  claim (result is none) == has_room(coils, index, experiment)

  swept = swept_box(coils[index], experiment)
  if swept.overlaps(sample_box(experiment.sample)) { return :sample }
  if swept.outer > microns(experiment.axis_height) { return :bench }
  for at, support in experiment.supports {
    if swept.overlaps(support_box(support)) { return :support(at) }
  }

  for at, other in coils {
    if at != index and swept.overlaps(swept_box(other, experiment)) { return :coil(at) }
  }

  none
}

pub fn is_clear(coils: [Coil], experiment: Experiment) -> Bool {
  claim result == every index in 0..coils.size { has_room(coils, index, experiment) }

  for index in 0..coils.size {
    if obstacle_for(coils, index, experiment) is not none { return false }
  }

  true
}

spec fn has_room(coils: [Coil], index: Int, experiment: Experiment) -> Bool {
  swept = swept_box(coils[index], experiment)
  not swept.overlaps(sample_box(experiment.sample))
    and swept.outer <= microns(experiment.axis_height)
    and (every support in experiment.supports { not swept.overlaps(support_box(support)) })
    and every at in 0..coils.size {
      at == index or not swept.overlaps(swept_box(coils[at], experiment))
    }
}
