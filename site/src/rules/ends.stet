// Where the layers of a winding stop, which is where its field changes fastest. Lengths are in
// ticks.
import ./coil { Coil }
import ./experiment { Sample }
import ./lengths { ticks, ticks_per_mm }
import ./winding { Tier }

// Its place along the axis, and how far its nearest wire is from the sample's radius.
pub data LayerEnd { z: Int, out: Int }

// A part layer stops short of the full ones, so it has ends of its own.
pub fn ends_of(coils: [Coil], sample: Sample) -> List<LayerEnd> {
  coils.flat_map(coil => coil.winding.tiers().flat_map(tier => ends_of_tier(coil, tier, sample)))
}

fn ends_of_tier(coil: Coil, tier: Tier, sample: Sample) -> List<LayerEnd> {
  floor = ticks(coil.radius) - ticks(sample.diameter) / 2
  lowest = floor + half_turns(2 * tier.first + 1, coil)
  highest = floor + half_turns(2 * (tier.first + tier.layers) - 1, coil)
  out = max(max(lowest, -highest), 0)
  (middle, reach) = (ticks(coil.position), half_turns(tier.turns_each, coil))
  [LayerEnd { z: middle - reach, out }, LayerEnd { z: middle + reach, out }]
}

fn half_turns(count: Int, coil: Coil) -> Int {
  microns = count * coil.winding.wire.outer
  microns * ticks_per_mm / 1000 / 2
}
