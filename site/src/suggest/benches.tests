// Experiments that the classic designs do badly on.
import ../rules/experiment { Experiment, Sample, Supply, Support }
import ../rules/fixtures { bare }
import ../rules/lengths { Distance, Length, Position }

pub const usual = Experiment { ..bare, axis_height: 150, spacing_error: 0.5 }

pub fn around(position: Position, length: Length, offset: Distance, thickness: Length) -> Support {
  Support { name: "Part", side: :around, position, length, offset, thickness }
}

pub fn long_cell() -> Experiment {
  Experiment {
    ..usual,
    field: 5,
    tolerance: 1,
    sample: Sample { shape: :cylinder, diameter: 25, length: 150 },
    axis_height: 76,
    supply: Supply { amps: 5, volts: 30, watts: 90 },
  }
}

pub fn mounted_cell() -> Experiment {
  Experiment { ..long_cell(), supports: [around(-125, 10, 0, 76), around(125, 10, 0, 76)] }
}

pub fn wide_chamber() -> Experiment {
  Experiment {
    ..usual,
    field: 2,
    tolerance: 0.1,
    sample: Sample { shape: :sphere, diameter: 2, length: 2 },
    supports: [around(0, 160, 5, 140)],
    supply: Supply { amps: 10, volts: 30, watts: 300 },
  }
}

pub fn flanged_chamber() -> Experiment {
  Experiment {
    ..wide_chamber(),
    field: 10,
    tolerance: 0.5,
    supports: [around(0, 50, 5, 145), around(-55, 60, 60, 90), around(55, 60, 60, 90)],
    cooling: :fan,
  }
}

pub fn strong_field() -> Experiment {
  Experiment {
    ..usual,
    field: 50,
    tolerance: 0.5,
    sample: Sample { shape: :cylinder, diameter: 10, length: 10 },
    supply: Supply { amps: 20, volts: 60, watts: 1000 },
    cooling: :water,
    hottest: 80,
  }
}
