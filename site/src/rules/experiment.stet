// Everything that's given before any coil is placed.
import json { Json }
import ./lengths { Allowance, Distance, Length, Position }
import ./spools { Spools }

pub type Fine = Decimal(4)
pub type Rating = Decimal(2)

pub type Millitesla = Fine where 0.0001 <= it <= 2000
pub type Limit = Rating where 0.01 <= it <= 100_000
pub type Celsius = Int where 25 <= it <= 200
pub type Name = Text where 1 <= it.size <= 80 and not it.is_blank()

// Much of the outline is only good to about 0.002%, so it couldn't show a finer tolerance.
pub type Percent = Fine where 0.01 <= it <= 20

pub table Shape | label: Str {
  cylinder      | "Cylinder"
  sphere        | "Sphere"
}

// The sample is centered on the axis, at position 0. A sphere ignores the length.
pub data Sample { shape: Shape, diameter: Length, length: Length }

pub fn Sample.axial_length(self) -> Length {
  if @shape == :sphere { @diameter } else { @length }
}

// A coil goes all the way round the axis, so the side matters only to the drawing.
pub table Side | label: Str {
  around       | "All round"
  above        | "Above"
  below        | "Below"
}

// Anything that a coil has to stay out of. It begins at `offset` from the axis, and goes on outward
// for its `thickness`.
pub data Support {
  name: Name,
  side: Side,
  position: Position,
  length: Length,
  offset: Distance,
  thickness: Length,
}

pub data Supply { amps: Limit, volts: Limit, watts: Limit }

// The number is the watts that a square meter of coil sheds for each kelvin above the room.
pub table Cooling | label: Str  | transfer: F64 {
  still_air       | "Still air" | 10.0
  fan             | "Fan"       | 30.0
  water           | "Water"     | 300.0
}

pub data Experiment {
  field: Millitesla,
  tolerance: Percent,
  sample: Sample,
  supports: List<Support>,
  axis_height: Length,       // This is measured from the top of the bench.
  spacing_error: Allowance,  // Each coil may end up this far to either side of its position.
  former_wall: Allowance,    // The floor and the two cheeks of each channel are this thick.
  supply: Supply,
  cooling: Cooling,
  hottest: Celsius,  // No winding may get hotter than this.
  spools: Spools = [],

  // The field along the axis with the coils off, in millitesla. It's positive if it points the same
  // way as the coils' field at the center.
  background: Fine = 0,
} where is_weaker(background, field), "has a background that isn't weaker than its field"

pub Experiment is Json

pub fn is_weaker(background: Fine, field: Millitesla) -> Bool {
  claim result == (background.units.abs() < field.units)

  -field < background < field
}

pub fn Support.stands_on_bench(self, axis_height: Length) -> Bool {
  claim result == (@side == :below and @offset.units + @thickness.units >= axis_height.units)

  @side == :below and @offset + @thickness >= axis_height
}

pub fn Experiment.move_axis(edit self, height: Length) {
  claim identical(self, Experiment { ..old self, axis_height: height, supports: @supports })
  claim @supports.size == old @supports.size

  // A post that stood on the bench still does.
  claim every index, before in old @supports {
    if before.stands_on_bench(old @axis_height) { @supports[index].stands_on_bench(height) }
  }

  // It ends exactly there unless it has no length to give, and nothing else changes.
  claim every index, before in old @supports {
    after = @supports[index]
    if height != old @axis_height and before.stands_on_bench(old @axis_height) {
      after == Support { ..before, thickness: after.thickness }
        and after.thickness.units == max(height.units - before.offset.units, 1)
    } else {
      after == before
    }
  }

  if height == @axis_height { return }
  for edit support in @supports {
    if support.stands_on_bench(@axis_height) {
      support.thickness = max(height - support.offset, 0.1)
    }
  }

  @axis_height = height
}

// What the coils have to make at the center.
pub fn Experiment.coil_field(self) -> Fine {
  claim result + @background == @field

  // They're never asked for no field, or for one that points backward.
  claim result > 0

  @field - @background
}

pub fn Experiment.coil_tesla(self) -> F64 { F64(@coil_field().units) / 1e7 }

// The same, as a fraction of the whole field. It's over 1 if the background is against the coils.
pub fn Experiment.coil_share(self) -> F64 {
  claim if @background == 0 { result == 1.0 }

  F64(@coil_field().units) / F64(@field.units)
}

// The tolerance as a fraction of the field.
pub fn Experiment.allowed_deviation(self) -> F64 { F64(@tolerance.units) / 1e6 }

pub fn float(limit: Rating) -> F64 { F64(limit.units) / 100.0 }
