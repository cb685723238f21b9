// How much trouble a layout is, in grams of copper. Every search looks for the least.
import ../rules/coil { Coil }
import ../rules/load { Load }

// Winding a turn is reckoned to be as much trouble as a gram of copper.
pub fn effort(coils: [Coil]) -> F64 { coils.sum(coil => coil.grams() + F64(coil.winding.turns)) }

// A watt of heat is reckoned to be as much trouble as this many grams of copper.
const grams_per_watt = 100.0

// The effort and the heat together. `loads` has the share of each limit that's used, and as the
// classic designs do, it leaves a fifth of each to spare if that costs little.
pub fn burden_of(coils: [Coil], peak: Load, loads: [F64]) -> F64 {
  (effort(coils) + grams_per_watt * peak.watts())
    * loads.sum(share => share.clamp(0.8, 1.0) - 0.8).exp()
}
