// Enameled copper wire.
import json { Json }
import math { pi }

// Diameters are in microns. The outer one is about the most that heavy enamel comes to.
pub table Wire | gauge: Int | copper: Int | outer: Int {
  awg10        | 10         | 2588        | 2703
  awg12        | 12         | 2053        | 2163
  awg14        | 14         | 1628        | 1732
  awg16        | 16         | 1291        | 1384
  awg18        | 18         | 1024        | 1110
  awg20        | 20         | 812         | 892
  awg22        | 22         | 644         | 714
  awg24        | 24         | 511         | 577
  awg26        | 26         | 405         | 462
  awg28        | 28         | 321         | 373
  awg30        | 30         | 255         | 302
  awg32        | 32         | 202         | 249
}

pub Wire is Json

claim every wire: Wire { 0 < wire.copper < wire.outer }

pub const room_celsius = 20.0

// These are for annealed copper at room temperature, in ohm meters and per kelvin.
const resistivity = 1.724e-8
pub const resistance_rise = 0.00393

const grams_per_cubic_meter = 8.89e6

pub fn Wire.label(self) -> Text { "AWG {@gauge}" }

pub fn Wire.outer_mm(self) -> F64 { F64(@outer) / 1000.0 }

pub fn Wire.ohms_per_meter(self) -> F64 { resistivity / @square_meters() }

pub fn Wire.grams_per_meter(self) -> F64 { grams_per_cubic_meter * @square_meters() }

fn Wire.square_meters(self) -> F64 { pi * (F64(@copper) * 0.5e-6).powi(2) }

// Wire tables give 20.95 ohms and 7.32 kg for a kilometer of AWG 18.
expect Wire.awg18.ohms_per_meter().is_near(0.02095, 0.00003)
expect Wire.awg18.grams_per_meter().is_near(7.32, 0.01)

test "each diameter follows the formula that defines the gauge" {
  for wire in Wire.all {
    expect F64(wire.copper).is_near(127.0 * 92.0.pow(F64(36 - wire.gauge) / 39.0), 0.6)
  }
}

test "the enamel adds at least 0.04 mm, and never less on a thicker wire" {
  enamel = Wire.all.sorted_by(wire => wire.copper).map(wire => wire.outer - wire.copper)
  expect enamel[0] >= 40 and enamel == enamel.sorted()
}
