// Where the layers of a winding stop, which is where its field changes fastest. Lengths are in
// ticks.
import ./coil { Coil }
import ./experiment { Sample }
import ./lengths { ticks, ticks_per_mm }

// Its place along the axis, and how far its nearest wire is from the sample's radius.
pub data LayerEnd { z: Int, out: Int }

// A part layer stops short of the full ones, so it has ends of its own.
pub fn ends_of(coils: [Coil], sample: Sample) -> List<LayerEnd> {
  coils.flat_map(coil => {
    layers = coil.winding.layers()
    ends_of_layers(coil, 0, layers.full, layers.turns_each, sample)
      + ends_of_layers(coil, layers.full, 1, layers.left_over, sample)
  })
}

fn ends_of_layers(
  coil: Coil,
  first: Int,
  count: Int,
  across: Int,
  sample: Sample,
) -> List<LayerEnd> {
  if count == 0 or across == 0 { return [] }
  floor = ticks(coil.radius) - ticks(sample.diameter) / 2
  lowest = floor + half_turns(2 * first + 1, coil)
  highest = floor + half_turns(2 * (first + count) - 1, coil)
  out = max(max(lowest, -highest), 0)
  (middle, reach) = (ticks(coil.position), half_turns(across, coil))
  [LayerEnd { z: middle - reach, out }, LayerEnd { z: middle + reach, out }]
}

fn half_turns(count: Int, coil: Coil) -> Int {
  microns = count * coil.winding.wire.outer
  microns * ticks_per_mm / 1000 / 2
}
