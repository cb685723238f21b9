// The wire on the person's shelf, and how much of it a layout needs.
import ./coil { Coil }
import ./lengths { Meters }
import ./wire { Wire }

pub type Stock = Meters where 0.1 <= it <= 100_000

pub data Spool { wire: Wire, length: Stock }

pub type Spools = List<Spool> where lists_each_gauge_once(it), "lists a gauge twice"

fn lists_each_gauge_once(spools: [Spool]) -> Bool {
  spools.all(spool => spools.count(other => other.wire == spool.wire) == 1)
}

// Each coil takes this much more than its turns do.
const leads: Meters = 1

pub data Need { key wire: Wire, length: Meters }

pub fn Need.label(self) -> Text { "{@length} m of {@wire.label()}" }

// There's one for each gauge that's used, with the thickest first.
pub fn needs(coils: [Coil]) -> List<Need> {
  Wire.all
    .filter(wire => coils.any(coil => coil.winding.wire == wire))
    .map(wire => Need { wire, length: need_of(wire, coils) })
}

fn need_of(wire: Wire, coils: [Coil]) -> Meters {
  claim result.units == tenths_for(wire, coils)

  Meters.units(coils.sum(coil => {
    if coil.winding.wire == wire { coil.cut_length().units + leads.units } else { 0 }
  }))
}

pub fn stock_of(wire: Wire, spools: [Spool]) -> Meters {
  spools.first_where(spool => spool.wire == wire)?.length else 0
}

// It's none if there's enough.
pub fn Need.shortfall(self, spools: [Spool]) -> Meters? {
  stock = stock_of(@wire, spools)
  if @length > stock { @length - stock } else { none }
}

// Someone who lists no spools may use any wire.
pub fn usable_wires(spools: [Spool]) -> List<Wire> {
  Wire.all.filter(wire => spools.is_empty() or stock_of(wire, spools) > 0)
}

pub fn has_wire_for(coils: [Coil], spools: [Spool]) -> Bool {
  claim result == (spools.is_empty() or can_be_wound(coils, spools))

  spools.is_empty() or coils.all(coil => {
    wire = coil.winding.wire
    spools.any(spool => spool.wire == wire and need_of(wire, coils) <= spool.length)
  })
}

// Each coil's gauge is on a spool, which has enough for all the coils of that gauge.
pub spec fn can_be_wound(coils: [Coil], spools: [Spool]) -> Bool {
  every coil in coils {
    any spool in spools {
      spool.wire == coil.winding.wire and tenths_for(spool.wire, coils) <= spool.length.units
    }
  }
}

// Each coil takes the length that the build sheet gives it, and ten tenths of a meter for leads.
spec fn tenths_for(wire: Wire, coils: [Coil]) -> Int {
  coils.filter(coil => coil.winding.wire == wire).sum(coil => coil.cut_length().units + 10)
}
