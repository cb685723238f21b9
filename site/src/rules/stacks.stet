// Coils that lie on or against each other, so that air can't get between them.
import ./clearance { Box, swept_box }
import ./coil { Coil }
import ./experiment { Experiment }

// Air needs a gap of this many microns, and one for every this many of the gap's length.
const narrowest_gap = 5000
const length_per_gap = 10

// Whether their formers could be that close, given the spacing error.
fn touch(first: Box, second: Box) -> Bool {
  // Where one of these is negative, it's the length over which they face each other.
  along = max(first.left, second.left) - min(first.right, second.right)
  across = max(first.inner, second.inner) - min(first.outer, second.outer)
  gap = max(along, across)
  gap < narrowest_gap or length_per_gap * gap < -min(along, across)
}

// The coil, and then all those that touch it, directly or through others.
pub fn stack_of(coils: [Coil], index: Int, experiment: Experiment) -> List<Coil> {
  var found: List<Int> = [index], next = 0
  while next < found.size {
    box = swept_box(coils[found[next]], experiment)
    for at, other in coils {
      if not found.has(at) and touch(box, swept_box(other, experiment)) { found.push(at) }
    }

    next += 1
  }

  found.map(at => coils[at])
}

// The flat ring at one end of a coil.
pub type Face = left | right

// A face counts as covered if another coil lies against any part of it.
pub fn is_covered(coil: Coil, face: Face, stack: [Coil], experiment: Experiment) -> Bool {
  own = swept_box(coil, experiment)
  stack.any(other => {
    box = swept_box(other, experiment)
    is_beyond = if face == :left {
      other.position < coil.position
    } else {
      other.position > coil.position
    }

    is_beyond and box.inner < own.outer and own.inner < box.outer and touch(own, box)
  })
}
