// The free space round the experiment, and how a coil is fitted into it. A new design is symmetric,
// so only the right half is looked at, with the supports from the left mirrored onto it.
import ../rules/clearance { Box, channel_box, sample_box, support_box, swept_box }
import ../rules/coil { Coil }
import ../rules/experiment { Experiment }
import ../rules/lengths { Mm, microns }
import ../rules/winding { Channel, Winding, room_for }
import ./designs { least_radius }

// The largest boxes that a channel could fill. They overlap, and any channel that's clear on both
// sides of the center is wholly in one of them.
pub type Rooms { boxes: List<Box>, along: Int, across: Int }

// No position or length can be more than this many microns.
pub const furthest = 2_000_000

// A pair's coils have to keep off the center, or they'd meet.
pub fn Rooms.for_pair(experiment: Experiment) -> Rooms {
  Rooms.beyond(microns(experiment.former_wall) + microns(experiment.spacing_error), experiment)
}

// These reach equally far to each side of the center, and at least as far as their inner radius.
pub fn Rooms.for_solenoid(experiment: Experiment) -> Rooms {
  var rooms = Rooms.beyond(0, experiment).round_the_sample(experiment)
  rooms.boxes.retain(box => box.left == 0 and box.inner <= box.right)
  for edit box in rooms.boxes {
    box.right = min(box.right, furthest / 2)
    box.left = -box.right
  }

  rooms
}

// These leave a bore for the sample to slide along.
pub fn Rooms.round_the_sample(take self, experiment: Experiment) -> Rooms {
  outer = microns(least_radius(experiment)) - @across
  @leave_out(Box { left: -furthest, right: furthest, inner: 0, outer })
  self
}

// What's left once a coil is in place. It's only used once, so it isn't worth tidying.
pub fn Rooms.beside(self, coil: Coil, experiment: Experiment) -> Rooms {
  Rooms { boxes: @parts_around(swept_box(coil, experiment)), along: @along, across: @across }
}

fn Rooms.beyond(left: Int, experiment: Experiment) -> Rooms {
  across = microns(experiment.former_wall)
  along = across + microns(experiment.spacing_error)
  whole = Box { left, right: furthest, inner: across + 100, outer: microns(experiment.axis_height) }
  var rooms = Rooms { boxes: [whole], along, across }
  rooms.leave_out(sample_box(experiment.sample))
  for support in experiment.supports {
    box = support_box(support)
    rooms.leave_out(box)
    rooms.leave_out(Box { ..box, left: -box.right, right: -box.left })
  }

  rooms
}

fn Rooms.leave_out(edit self, obstacle: Box) {
  parts = @parts_around(obstacle)
  @boxes = parts.filter(part => not parts.any(other => holds(other, part) and other != part))
}

// A channel has to leave room for its former and its spacing error.
fn Rooms.parts_around(self, obstacle: Box) -> List<Box> {
  taken = Box {
    left: obstacle.left - @along,
    right: obstacle.right + @along,
    inner: obstacle.inner,
    outer: obstacle.outer + @across,
  }

  @boxes.flat_map(box => around(taken, box))
}

// What's left of a box on each side of something that's in it.
fn around(taken: Box, box: Box) -> List<Box> {
  if not box.overlaps(taken) { return [box] }
  [
    Box { ..box, right: taken.left },
    Box { ..box, left: taken.right },
    Box { ..box, outer: taken.inner },
    Box { ..box, inner: taken.outer },
  ].filter(part => part.left < part.right and part.inner < part.outer)
}

fn holds(box: Box, other: Box) -> Bool {
  box.left <= other.left
    and other.right <= box.right
    and box.inner <= other.inner
    and other.outer <= box.outer
}

// The coil in whichever room changes it least. It's none if no room can hold a turn of its wire.
pub fn Rooms.fit(self, wanted: Coil) -> Coil? {
  from = channel_box(wanted, 0, 0)
  @boxes.filter_map(box => fitted_into(box, wanted)).min_by(coil => {
    to = channel_box(coil, 0, 0)
    (to.left - from.left).abs()
      + (to.right - from.right).abs()
      + (to.inner - from.inner).abs()
      + (to.outer - from.outer).abs()
  })
}

// The coil loses any columns and layers that the box has no room for, and then slides into it.
fn fitted_into(box: Box, wanted: Coil) -> Coil? {
  (wire, layers) = (wanted.winding.wire, wanted.winding.layers())

  // These are in tenths of a millimeter. A channel's middle has to be on one, so the widest is
  // even.
  (left, right) = (box.left.ceil_div(100), box.right.floor_div(100))
  (inner, outer) = (box.inner.ceil_div(100), box.outer.floor_div(100))
  across = min(layers.turns_each, (right - left) / 2 * 200 / wire.outer)
  deep = min(layers.count(), (outer - inner) * 100 / wire.outer)
  if across < 1 or deep < 1 { return none }

  channel = Channel { width: room_for(across, wire), depth: room_for(deep, wire) }
  turns = min(layers.full * across + min(layers.left_over, across), across * deep)
  reach = channel.width.units.ceil_div(2)
  Coil {
    ..wanted,
    position: Mm.units(wanted.position.units.clamp(left + reach, right - reach)),
    radius: Mm.units(wanted.radius.units.clamp(inner, outer - channel.depth.units)),
    winding: Winding.of(wire, channel, turns) else panic("they fit"),
  }
}
