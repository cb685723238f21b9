// Experiments for the tests of the searches.
import ../rules/experiment { Experiment, Fine, Rating, Sample, Supply, Support }
import ../rules/fixtures { bare, between }
import ../rules/lengths { Distance, Length, Mm, Position }

pub const usual = Experiment { ..bare, axis_height: 150, spacing_error: 0.5 }

pub fn around(position: Position, length: Length, offset: Distance, thickness: Length) -> Support {
  Support { name: "Part", side: :around, position, length, offset, thickness }
}

// Any field, tolerance, spacing error and supply, with a mount in the way.
pub fn experiment_from(bytes: [u8; 9]) -> Experiment {
  support = Support {
    name: "Mount",
    side: :below,
    position: Mm.units(Int(bytes[0]) * 5),
    length: Mm.units(between(10.0, 400.0, bytes[1])),
    offset: 0,
    thickness: Mm.units(between(100.0, 2000.0, bytes[2])),
  }

  Experiment {
    ..bare,
    field: Fine.units(between(10.0, 100_000.0, bytes[3])),
    tolerance: Fine.units(between(1000.0, 50_000.0, bytes[4])),
    spacing_error: Mm.units(Int(bytes[5]) / 16),
    supports: [support],
    axis_height: 120,
    supply: Supply {
      amps: Rating.units(between(20.0, 1000.0, bytes[6])),
      volts: Rating.units(between(200.0, 6000.0, bytes[7])),
      watts: Rating.units(between(100.0, 20_000.0, bytes[8])),
    },
  }
}

// The classic designs do badly on the rest.
pub fn long_cell() -> Experiment {
  Experiment {
    ..usual,
    field: 5,
    tolerance: 1,
    sample: Sample { shape: :cylinder, diameter: 25, length: 150 },
    axis_height: 76,
    supply: Supply { amps: 5, volts: 30, watts: 90 },
  }
}

pub fn mounted_cell() -> Experiment {
  Experiment { ..long_cell(), supports: [around(-125, 10, 0, 76), around(125, 10, 0, 76)] }
}

pub fn wide_chamber() -> Experiment {
  Experiment {
    ..usual,
    field: 2,
    tolerance: 0.1,
    sample: Sample { shape: :sphere, diameter: 2, length: 2 },
    supports: [around(0, 160, 5, 140)],
    supply: Supply { amps: 10, volts: 30, watts: 300 },
  }
}

pub fn flanged_chamber() -> Experiment {
  Experiment {
    ..wide_chamber(),
    field: 10,
    tolerance: 0.5,
    supports: [around(0, 50, 5, 145), around(-55, 60, 60, 90), around(55, 60, 60, 90)],
    cooling: :fan,
  }
}

pub fn strong_field() -> Experiment {
  Experiment {
    ..usual,
    field: 50,
    tolerance: 0.5,
    sample: Sample { shape: :cylinder, diameter: 10, length: 10 },
    supply: Supply { amps: 20, volts: 60, watts: 1000 },
    cooling: :water,
    hottest: 80,
  }
}
