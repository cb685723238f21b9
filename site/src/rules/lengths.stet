// Lengths are kept as exact tenths of a millimeter, so whether something fits never depends on
// rounding. Only the physics works in floats.

pub type Mm = Decimal(1)

// A place along the axis, measured from the center of the sample.
pub type Position = Mm where -2000 <= it <= 2000
pub type Length = Mm where 0.1 <= it <= 2000
pub type Distance = Mm where 0 <= it <= 2000
pub type Allowance = Mm where 0 <= it <= 20

// A length of wire is kept as exact tenths of a meter.
pub type Meters = Decimal(1)

// Wire is measured in microns, and half of any length is a whole number of them.
pub fn microns(length: Mm) -> Int { length.units * 100 }

// Places along a cylinder are measured in ticks. They're fine enough that each of its 25 slices is
// at a whole one, whatever its length, and so is half of any length.
pub const ticks_per_mm = 240
const ticks_per_tenth = ticks_per_mm / 10

pub fn ticks(length: Mm) -> Int { length.units * ticks_per_tenth }

pub fn mm(length: Mm) -> F64 { F64(length.units) / 10.0 }

pub fn nearest_position(millimeters: F64) -> Position {
  Mm.units((millimeters * 10.0).round().to_int_clamped(-20_000, 20_000))
}

pub fn nearest_distance(millimeters: F64) -> Distance {
  Mm.units((millimeters * 10.0).round().to_int_clamped(0, 20_000))
}

pub fn nearest_length(millimeters: F64) -> Length {
  Mm.units((millimeters * 10.0).round().to_int_clamped(1, 20_000))
}

expect nearest_position(-12.34) == -12.3
expect nearest_position(1e9) == 2000
expect nearest_distance(-5.0) == 0
expect nearest_length(0.0) == 0.1
