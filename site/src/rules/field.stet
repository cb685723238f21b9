// The field of whole coils, for one ampere.
import ./coil { Coil }
import ./lengths { mm }
import ./sheet { Field, Sheet }

// A coil as the physics sees it.
pub type Source { position: F64, sheets: List<Sheet> }

pub fn Source.new(coil: Coil) -> Source {
  layers = coil.winding.layers()
  var sheets = List<Sheet>(), first = 0
  while first < layers.full {
    count = min(layers.full - first, layers_per_band(coil, first))
    sheets.extend(band(coil, first, count, layers.turns_each))
    first += count
  }

  if layers.left_over > 0 { sheets.extend(band(coil, layers.full, 1, layers.left_over)) }
  Source { position: mm(coil.position), sheets }
}

pub fn Source.field_at(self, z: F64, r: F64) -> Field {
  var total = Field {}
  for sheet in @sheets { total = total.plus(sheet.field_at(z - @position, r)) }

  total
}

pub fn total_field(sources: [Source], z: F64, r: F64) -> Field {
  var total = Field {}
  for source in sources { total = total.plus(source.field_at(z, r)) }

  total
}

// Three sheets can stand for many layers, as long as those are shallow beside their radius.
fn layers_per_band(coil: Coil, first: Int) -> Int {
  depth = coil.layer_radius(F64(first)) / 5.0
  (depth / coil.winding.wire.outer_mm()).to_int_clamped(3, 1_000_000)
}

// The sheets for `count` layers. They're placed and weighted by Gauss's three-point rule for a sum,
// which is exact for up to three layers.
fn band(coil: Coil, first: Int, count: Int, turns_each: Int) -> List<Sheet> {
  n = F64(count)
  middle = F64(first) + (n - 1.0) / 2.0
  if count == 1 { return [sheet_at(coil, middle, 1.0, turns_each)] }

  spread = ((3.0 * n * n - 7.0) / 20.0).sqrt()
  outer_layers = n * (n * n - 1.0) / (24.0 * spread * spread)
  [
    sheet_at(coil, middle - spread, outer_layers, turns_each),
    sheet_at(coil, middle, n - 2.0 * outer_layers, turns_each),
    sheet_at(coil, middle + spread, outer_layers, turns_each),
  ]
}

fn sheet_at(coil: Coil, layer: F64, layers: F64, turns_each: Int) -> Sheet {
  turns = F64(turns_each)

  // This length spreads the current as widely as the separate turns do. One turn has no spread, and
  // is given just enough to compute with.
  pitches = max((turns * turns - 1.0).sqrt(), 0.01)
  Sheet {
    radius: coil.layer_radius(layer),
    length: pitches * coil.winding.wire.outer_mm(),
    turns: if coil.is_reversed { -turns * layers } else { turns * layers },
  }
}
