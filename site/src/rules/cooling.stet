// How hard it is for heat to get from a winding's inside to its surface, and then to the room.
import math { pi, tau }
import ./clearance { channel_box }
import ./coil { Coil }
import ./experiment { Experiment }
import ./lengths { mm }
import ./stacks { is_covered, stack_of }

// This is assumed for enameled turns and the gaps between them, in watts per meter and kelvin.
const conductivity = 0.5

// A stack has formers in it, and may make most of its heat where that has furthest to go.
const stack_allowance = 2.0

// How far a coil's inside is above the room, for each watt that the coil itself makes. They're all
// in series, so its neighbors' heat is in proportion.
pub fn kelvin_per_watt(coils: [Coil], index: Int, experiment: Experiment) -> F64 {
  alone = on_its_own(coils[index], experiment)
  stack = stack_of(coils, index, experiment)
  if stack.size == 1 { alone } else { max(alone, in_stack(coils[index], stack, experiment)) }
}

// It sheds its heat from its outside, both of its faces, and its bore if that's open.
fn on_its_own(coil: Coil, experiment: Experiment) -> F64 {
  (own, is_open) = (outline_of([coil]), has_open_bore([coil]))
  (width, depth, length) = (own.width(), own.depth(), turn_length(coil))
  face = depth * length
  var area = outside_area(own, length) + face + face
  if is_open { area += bore_area(own, length, own.inner) }
  to_surface(width, depth, length, depth / width, is_open) + to_room(area, experiment)
}

// The stack is cut through at the coil's two ends, and no heat crosses those cuts. All the heat
// between them has to cross the stack's whole depth.
fn in_stack(coil: Coil, stack: [Coil], experiment: Experiment) -> F64 {
  (own, whole, is_open) = (outline_of([coil]), outline_of(stack), has_open_bore(stack))
  (in_cut, length) = (coils_in_cut(coil, stack), turn_length(coil))

  // The cut has this many watts for each one of the coil's own.
  heat_ratio = ohms_within(own.width(), in_cut) / coil.ohms()

  var area = outside_area(own, length)
  for face in open_faces(coil, in_cut, stack, experiment) { area += face }

  if is_open { area += bore_area(own, length, whole.inner) }

  // Heat that's spread over a depth has a short way out by the ends, but formers and cooler wire
  // don't spread it. So this is only the depth that it would fill, packed as the coil's own is.
  heated_depth = min(heat_ratio * own.depth(), whole.depth())
  through = to_surface(own.width(), whole.depth(), length, heated_depth / whole.width(), is_open)
  heat_ratio * (stack_allowance * through + to_room(area, experiment))
}

// The coils that are at least partly between this one's ends, including itself.
fn coils_in_cut(coil: Coil, stack: [Coil]) -> List<Coil> {
  cut = channel_box(coil, 0, 0)
  stack.filter(other => {
    channel = channel_box(other, 0, 0)
    cut.left < channel.right and channel.left < cut.right
  })
}

// However little of a coil is in a cut of this width, it counts for as much as could be.
fn ohms_within(width: F64, in_cut: [Coil]) -> F64 {
  in_cut.sum(it => it.ohms() * min(width / outline_of([it]).width(), 1.0))
}

// The area of each face that's between this coil's ends, and isn't covered.
fn open_faces(coil: Coil, in_cut: [Coil], stack: [Coil], experiment: Experiment) -> List<F64> {
  cut = channel_box(coil, 0, 0)
  var areas = List<F64>()
  for other in in_cut {
    channel = channel_box(other, 0, 0)
    area = outline_of([other]).depth() * turn_length(other)
    if channel.left >= cut.left and not is_covered(other, :left, stack, experiment) {
      areas.push(area)
    }

    if channel.right <= cut.right and not is_covered(other, :right, stack, experiment) {
      areas.push(area)
    }
  }

  areas
}

// `length` is the mean length of a turn.
fn outside_area(own: Outline, length: F64) -> F64 { own.width() * (length + pi * own.depth()) }

// The part of a bore of this radius that's within the coil's width, but never more than its own.
fn bore_area(own: Outline, length: F64, radius: F64) -> F64 {
  own.width() * min(length - pi * own.depth(), tau * radius)
}

// This is README.md's P·w·d / (8·k·L·(w² + d²)) for one watt, written as
//
//     P·d / (8·k·L·w) / (1 + (d/w)²)
//
// The first part is the rise if all the heat crossed the depth, and the second allows for what
// leaves by the ends. A stack has its own d/w for that, so it's given separately.
fn to_surface(
  width: F64,
  depth: F64,
  length: F64,
  depth_per_width: F64,
  is_bore_open: Bool,
) -> F64 {
  // With no cooling in its bore, it's like one half of a winding that's twice as deep, so P and d
  // count double.
  times = if is_bore_open { 1.0 } else { 2.0 }
  (p, d, d_per_w) = (times, times * depth, times * depth_per_width)
  p * d / (8.0 * conductivity * length * width) / (1.0 + d_per_w.powi(2))
}

fn to_room(area: F64, experiment: Experiment) -> F64 { 1.0 / (experiment.cooling.transfer * area) }

// Air can't get through a bore that's as long as it's wide.
fn has_open_bore(stack: [Coil]) -> Bool {
  channels = stack.map(coil => channel_box(coil, 0, 0))
  left = channels.map(it => it.left).min() else panic("a stack has a coil")
  right = channels.map(it => it.right).max() else panic("a stack has a coil")
  channels.all(it => right - left < 2 * it.inner)
}

// In meters, as an outline is.
fn turn_length(coil: Coil) -> F64 { tau * coil.mean_radius() / 1000.0 }

// The room that wire takes up, which can be less than its channels.
data Outline { left: F64, right: F64, inner: F64, outer: F64 }

fn Outline.width(self) -> F64 { @right - @left }

fn Outline.depth(self) -> F64 { @outer - @inner }

fn outline_of(coils: [Coil]) -> Outline {
  far = F64.infinity()
  var all = Outline { left: far, right: -far, inner: far, outer: -far }
  for coil in coils {
    (layers, pitch) = (coil.winding.layers(), coil.winding.wire.outer_mm() / 1000.0)
    (middle, floor) = (mm(coil.position) / 1000.0, mm(coil.radius) / 1000.0)
    reach = F64(min(coil.winding.turns, layers.turns_each)) * pitch / 2.0
    all = Outline {
      left: min(all.left, middle - reach),
      right: max(all.right, middle + reach),
      inner: min(all.inner, floor),
      outer: max(all.outer, floor + F64(layers.count()) * pitch),
    }
  }

  all
}
