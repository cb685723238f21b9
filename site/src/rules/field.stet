// The field of whole coils, for one ampere.
import ./coil { Coil }
import ./lengths { mm }
import ./sheet { Field, Sheet }
import ./turns { Block, three_rings }
import ./winding { Tier }

// A coil as the physics sees it.
pub type Source { pub readonly coil: Coil, position: F64, body: Body }

type Body = turns(List<Block>) | sheets(List<Sheet>)

pub fn Source.new(coil: Coil) -> Source {
  blocks = coil.winding.tiers().map(tier => block(coil, tier))
  Source { coil, position: mm(coil.position), body: :turns(blocks) }
}

// The same coil with its turns smoothed into sheets. That's quick at any distance, but it misses
// what thick wire does close by. It's for drawing and for guiding a search, and never decides
// whether a layout passes.
pub fn Source.smoothed(self) -> Source {
  var sheets = List<Sheet>()
  for tier in @coil.winding.tiers() {
    end = tier.first + tier.layers
    var first = tier.first
    while first < end {
      count = min(end - first, layers_per_band(@coil, first))
      sheets.extend(band(@coil, first, count, tier.turns_each))
      first += count
    }
  }

  Source { ..self, body: :sheets(sheets) }
}

pub fn Source.field_at(self, z: F64, r: F64) -> Field {
  var total = Field {}
  match @body {
    :turns(blocks) => for it in blocks { total = total.plus(it.field_at(z - @position, r)) }
    :sheets(sheets) => for it in sheets { total = total.plus(it.field_at(z - @position, r)) }
  }

  if @coil.is_reversed { Field {}.minus(total) } else { total }
}

// Whether the field at a point follows a plain curve as the coil slides this far to each side. A
// smoothed coil decides nothing, and a point in the wire fails anyway, so neither is looked into.
pub fn Source.slides_smoothly(self, z: F64, r: F64, slide: F64, error: F64) -> Bool {
  :turns(blocks) = @body else return true
  blocks.all(it => {
    8.0 * slide <= (it.smooth_length(z - @position, r, slide, error) else F64.infinity())
  })
}

// The most that the field could stray from that curve, anywhere in the spacing error.
pub fn Source.skipped_ripple(self, z: F64, r: F64, error: F64) -> F64 {
  :turns(blocks) = @body else return 0.0
  blocks.sum(it => it.skipped_ripple(z - @position, r, error))
}

pub fn total_field(sources: [Source], z: F64, r: F64) -> Field {
  var total = Field {}
  for source in sources { total = total.plus(source.field_at(z, r)) }

  total
}

fn block(coil: Coil, tier: Tier) -> Block {
  Block {
    middle: 0.0,
    radius: coil.layer_radius(F64(tier.first) + F64(tier.layers - 1) / 2.0),
    across: tier.turns_each,
    layers: tier.layers,
    pitch: coil.winding.wire.outer_mm(),
  }
}

// Three sheets can stand for many layers, as long as those are shallow beside their radius.
fn layers_per_band(coil: Coil, first: Int) -> Int {
  depth = coil.layer_radius(F64(first)) / 5.0
  (depth / coil.winding.wire.outer_mm()).to_int_clamped(3, 1_000_000)
}

// The sheets for `count` layers, which are exact for up to three.
fn band(coil: Coil, first: Int, count: Int, turns_each: Int) -> List<Sheet> {
  middle = F64(first) + F64(count - 1) / 2.0
  if count == 1 { return [sheet_at(coil, middle, 1.0, turns_each)] }
  three_rings(F64(count)).map(it => sheet_at(coil, middle + it.offset, it.turns, turns_each))
}

fn sheet_at(coil: Coil, layer: F64, layers: F64, turns_each: Int) -> Sheet {
  turns = F64(turns_each)

  // This length spreads the current as widely as the separate turns do. One turn has no spread, and
  // is given just enough to compute with.
  pitches = max((turns * turns - 1.0).sqrt(), 0.01)
  Sheet {
    radius: coil.layer_radius(layer),
    length: pitches * coil.winding.wire.outer_mm(),
    turns: turns * layers,
  }
}
