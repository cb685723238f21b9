// Circular coils on the shared axis. They're all wired in series.
import json { Json }
import math { tau }
import ./lengths { Length, Meters, Position, microns, mm }
import ./winding { Winding }

// The position is the middle of the channel, and the radius is its floor, where the wire begins.
pub data Coil { position: Position, radius: Length, winding: Winding, is_reversed: Bool = false }

// What the person places is one coil, or a coil and its mirror image on the sample's other side.
pub data CoilSet { coil: Coil, is_pair: Bool }
pub CoilSet is Json

// A pair is listed from left to right.
pub fn CoilSet.coils(self) -> List<Coil> {
  claim result.size == if @is_pair { 2 } else { 1 }
  claim result.has(@coil)
  claim if @is_pair { result[0].position.units == -result[1].position.units }
  claim if @is_pair { result[0].position <= result[1].position }

  // The twin has the same radius, winding and direction.
  claim every coil in result { @includes(coil) }

  if not @is_pair { return [@coil] }
  twin = Coil { ..@coil, position: -@coil.position }
  if @coil.position < 0 { [@coil, twin] } else { [twin, @coil] }
}

// It's the coil that the person placed, or its mirror image if she asked for a pair.
pub spec fn CoilSet.includes(self, coil: Coil) -> Bool {
  coil.radius == @coil.radius
    and coil.winding == @coil.winding
    and coil.is_reversed == @coil.is_reversed
    and (coil.position == @coil.position
      or (@is_pair and coil.position.units == -@coil.position.units))
}

pub fn coils_of(sets: [CoilSet]) -> List<Coil> { sets.flat_map(set => set.coils()) }

// The distance along the axis over all their channels, to the nearest millimeter.
pub fn overall_length(coils: [Coil]) -> Int {
  edges = coils.flat_map(coil => {
    (middle, reach) = (microns(coil.position), microns(coil.winding.channel.width) / 2)
    [middle - reach, middle + reach]
  })

  if (edges.min(), edges.max()) is (some(left), some(right)) {
    (right - left + 500) / 1000
  } else {
    0
  }
}

// The radius to the center of the wire, where the first layer is number 0.
pub fn Coil.layer_radius(self, layer: F64) -> F64 {
  mm(@radius) + (layer + 0.5) * @winding.wire.outer_mm()
}

// This leaves out the leads.
pub fn Coil.wire_meters(self) -> F64 {
  layers = @winding.layers()
  full = F64(layers.full)
  in_full_layers = full * F64(layers.turns_each) * @layer_radius((full - 1.0) / 2.0)
  in_last_layer = F64(layers.left_over) * @layer_radius(full)
  tau * (in_full_layers + in_last_layer) / 1000.0
}

// It's rounded up to a whole 10 cm, so that wire which is cut to it is never short.
pub fn Coil.cut_length(self) -> Meters {
  Meters.units((@wire_meters() * 10.0).ceil().to_int() else panic("a coil's wire has an end"))
}

pub fn Coil.mean_radius(self) -> F64 { @wire_meters() * 1000.0 / tau / F64(@winding.turns) }

// At room temperature.
pub fn Coil.ohms(self) -> F64 { @wire_meters() * @winding.wire.ohms_per_meter() }

pub fn Coil.grams(self) -> F64 { @wire_meters() * @winding.wire.grams_per_meter() }
