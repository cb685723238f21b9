// How hard it is for heat to get from a winding's inside to its surface, and then to the room.
import math { pi, tau }
import ./clearance { channel_box }
import ./coil { Coil }
import ./experiment { Experiment }
import ./lengths { mm }
import ./stacks { is_covered, stack_of }

// This is assumed for enameled turns and the gaps between them, in watts per meter and kelvin.
const conductivity = 0.5

// A stack has formers in it, and may make most of its heat where that has furthest to go.
const stack_allowance = 2.0

// How far a coil's inside is above the room, for each watt that the coil itself makes. They're all
// in series, so its neighbors' heat is in proportion.
pub fn kelvin_per_watt(coils: [Coil], index: Int, experiment: Experiment) -> F64 {
  alone = in_stack(coils[index], [coils[index]], experiment)
  stack = stack_of(coils, index, experiment)
  if stack.size == 1 { alone } else { max(alone, in_stack(coils[index], stack, experiment)) }
}

// The stack is cut through at the coil's two ends, and no heat crosses those cuts.
fn in_stack(coil: Coil, stack: [Coil], experiment: Experiment) -> F64 {
  (own, whole) = (outline_of([coil]), outline_of(stack))
  (cut, length) = (channel_box(coil, 0, 0), turn_length(coil))
  var ohms = 0.0, area = own.width() * (length + pi * own.depth())
  for other in stack {
    channel = channel_box(other, 0, 0)
    if channel.right <= cut.left or cut.right <= channel.left { continue }

    // However little of it is in the cut, it counts for as much as could be.
    part = outline_of([other])
    ohms += other.ohms() * min(own.width() / part.width(), 1.0)
    end = part.depth() * turn_length(other)
    if channel.left >= cut.left and not is_covered(other, :left, stack, experiment) { area += end }
    if channel.right <= cut.right and not is_covered(other, :right, stack, experiment) {
      area += end
    }
  }

  is_open = has_open_bore(stack)
  if is_open {
    area += own.width() * min(length - pi * own.depth(), tau * whole.inner)
  }

  to_room = 1.0 / (experiment.cooling.transfer * area)

  // Heat that's spread over a depth has a short way out by the ends, but formers and cooler wire
  // don't spread it.
  heat = ohms / coil.ohms()
  spread = min(heat * own.depth(), whole.depth())

  // With no cooling in its bore, it's like one half of a winding that's twice as deep.
  halves = if is_open { 1.0 } else { 2.0 }
  across = halves * halves * whole.depth() / (8.0 * conductivity * length * own.width())
  to_surface = across / (1.0 + (halves * spread / whole.width()).powi(2))
  allowance = if stack.size > 1 { stack_allowance } else { 1.0 }
  heat * (allowance * to_surface + to_room)
}

// Air can't get through a bore that's as long as it's wide.
fn has_open_bore(stack: [Coil]) -> Bool {
  channels = stack.map(coil => channel_box(coil, 0, 0))
  left = channels.map(it => it.left).min() else panic("a stack has a coil")
  right = channels.map(it => it.right).max() else panic("a stack has a coil")
  channels.all(it => right - left < 2 * it.inner)
}

// In meters, as an outline is.
fn turn_length(coil: Coil) -> F64 { tau * coil.mean_radius() / 1000.0 }

// The room that wire takes up, which can be less than its channels.
data Outline { left: F64, right: F64, inner: F64, outer: F64 }

fn Outline.width(self) -> F64 { @right - @left }

fn Outline.depth(self) -> F64 { @outer - @inner }

fn outline_of(coils: [Coil]) -> Outline {
  far = F64.infinity()
  var all = Outline { left: far, right: -far, inner: far, outer: -far }
  for coil in coils {
    (layers, pitch) = (coil.winding.layers(), coil.winding.wire.outer_mm() / 1000.0)
    (middle, floor) = (mm(coil.position) / 1000.0, mm(coil.radius) / 1000.0)
    reach = F64(min(coil.winding.turns, layers.turns_each)) * pitch / 2.0
    all = Outline {
      left: min(all.left, middle - reach),
      right: max(all.right, middle + reach),
      inner: min(all.inner, floor),
      outer: max(all.outer, floor + F64(layers.count()) * pitch),
    }
  }

  all
}
