// The expected figures come from a separate program, which summed the turns by Biot and Savart.
import test_tabs { BrowserTab, css, open_tab }
import ../examples { Example }
import ../pages { enter, finding, open_with, outcome, unmet }
import ../rules/coil { Coil, CoilSet }
import ../rules/experiment { Experiment, Sample, Supply }
import ../rules/fixtures {
  bare, coil_at, empty, solenoid_and_turn, vapor_cell_at, water_cooled_pair,
}
import ../rules/lengths { Length, Position }
import ../rules/plan { Plan }

with test_tabs

test "the first screen says how much of the sample is even, and what the coils need" {
  tab = open_tab("/")
  expect outcome(tab) == "Doesn't pass" and unmet(tab) == ["Evenness"]
  expect tab.texts(css(".share b")) == ["61%"]
  expect finding(tab, "Evenness")
    == ["1.18% at worst", "Over 0.5% at 92 of 225 points. It's 1.07% if placed exactly."]
  expect finding(tab, "Clearance") == ["Clear", "No coil hits anything, even 0.5 mm out of place."]
  expect finding(tab, "Supply")
    == ["1.451 A at 6.52 V", "Needs up to 1.47 of 3 A, 7.60 of 30 V, 11.1 of 90 W."]
  expect finding(tab, "Heat") == ["9.46 W", "Warms to about 35 °C inside, and the limit is 60 °C."]

  // Each failing ring is drawn above the axis and below it.
  expect (tab.attribute(css(".points.missed"), "d") else "").split('M').list().size == 1 + 2 * 92
}

test "the vapor cell passes with its pair at the right spacing" {
  tab = open_with(vapor_cell_at(51))
  expect outcome(tab) == "Passes" and unmet(tab).is_empty()
  expect tab.texts(css(".share b")) == ["100%"]
  expect finding(tab, "Evenness")
    == ["0.499% at worst", "All 225 points are within 0.5%. It's 0.383% if placed exactly."]
}

test "the cryostat passes, with the temperature inside its windings" {
  tab = open_with(Example.cryostat.plan())
  expect outcome(tab) == "Passes"
  expect finding(tab, "Evenness")
    == ["0.129% at worst", "All 225 points are within 0.25%. It's 0.00750% if placed exactly."]
  expect finding(tab, "Supply")
    == ["2.280 A at 18.9 V", "Needs up to 2.29 of 5 A, 22.0 of 60 V, 50.1 of 200 W."]
  expect finding(tab, "Heat") == ["43.1 W", "Warms to about 28 °C inside, and the limit is 60 °C."]
}

test "the flow tube passes, with the temperature inside its solenoid" {
  tab = open_with(Example.flow_tube.plan())
  expect outcome(tab) == "Passes"
  expect finding(tab, "Evenness")
    == ["0.219% at worst", "All 225 points are within 0.5%. It's 0.0512% if placed exactly."]
  expect finding(tab, "Supply")
    == ["1.809 A at 7.71 V", "Needs up to 1.81 of 3 A, 9.24 of 30 V, 16.8 of 90 W."]
  expect finding(tab, "Heat") == ["14.0 W", "Warms to about 61 °C inside, and the limit is 70 °C."]
}

test "an even field doesn't pass if the supply is too weak" {
  var plan = vapor_cell_at(51)
  plan.experiment.supply.volts = 7
  tab = open_with(plan)
  expect outcome(tab) == "Doesn't pass" and unmet(tab) == ["Supply"]
  expect finding(tab, "Supply")[1] == "Could need 7.06 of 7 V."
}

test "an even field doesn't pass if a coil overheats" {
  var plan = vapor_cell_at(51)
  plan.experiment.hottest = 31
  tab = open_with(plan)
  expect outcome(tab) == "Doesn't pass" and unmet(tab) == ["Heat"]
}

test "a winding that's too hot inside fails, however cool its surface is" {
  tab = open_with(water_cooled_pair())
  expect outcome(tab) == "Doesn't pass" and unmet(tab) == ["Heat"]
  expect finding(tab, "Heat") == ["173 W", "Warms to about 197 °C inside, and the limit is 80 °C."]
  expect finding(tab, "Supply")[0] == "15.44 A at 11.2 V"

  tab.click("Power")
  enter(tab, "Hottest allowed", "196")
  expect outcome(tab) == "Doesn't pass" and unmet(tab) == ["Heat"]
  enter(tab, "Hottest allowed", "197")
  expect outcome(tab) == "Passes"
}

test "a water-cooled pair that's too hot passes in a weaker field, and burns in a stronger one" {
  tab = open_with(water_cooled_pair())
  tab.click("Sample")
  enter(tab, "Field", "30")
  expect outcome(tab) == "Passes"
  expect finding(tab, "Heat")[1] == "Warms to about 65 °C inside, and the limit is 80 °C."
  enter(tab, "Field", "100")
  expect finding(tab, "Heat")[1] == "A coil would keep heating until it burned."
}

fn single(coil: Coil) -> CoilSet { CoilSet { coil, is_pair: false } }

fn celsius(tab: BrowserTab) -> Int {
  finding(tab, "Heat")[1].words().list()[3].to_int() else panic("it would burn")
}

test "a winding that's too hot still fails when it's entered as five coils on top of each other" {
  whole = water_cooled_pair()
  experiment = Experiment { ..whole.experiment, tolerance: 2, former_wall: 0, spacing_error: 0 }
  tab = open_with(Plan { ..whole, experiment })
  expect unmet(tab) == ["Heat"] and celsius(tab) == 185

  sets = [Length(22), 24.3, 26.6, 28.9, 31.2].map(radius => {
    CoilSet { coil: coil_at(13.9, radius, turns: 20, depth: 2.3), is_pair: true }
  })

  expect unmet(open_with(Plan { experiment, sets })) == ["Heat"]
}

test "a solenoid that's covered by another is too hot" {
  experiment = Experiment {
    ..empty,
    field: 20,
    sample: Sample { shape: :cylinder, diameter: 16, length: 110 },
    axis_height: 76,
    supply: Supply { amps: 5, volts: 60, watts: 200 },
  }

  sets = [Length(12), 17.4].map(it => single(coil_at(0, it, turns: 810, width: 300, depth: 3.4)))
  tab = open_with(Plan { experiment, sets })
  expect unmet(tab) == ["Heat"] and celsius(tab) == 255
}

test "a solenoid isn't cooled through its bore" {
  coil = coil_at(0, 15.5, turns: 1287, width: 198, depth: 12.5, wire: :awg16)
  tab = open_with(Plan { experiment: Experiment { ..empty, field: 20 }, sets: [single(coil)] })
  expect unmet(tab) == ["Heat"] and celsius(tab) >= 67
}

test "a pair that's well apart keeps its temperature" {
  tab = open_with(vapor_cell_at(52))
  expect outcome(tab) == "Passes" and celsius(tab) == 33
}

test "a pair is hotter as soon as its coils are close enough to be a stack" {
  (position, expected) = each((Position(10.6), 44), (10.5, 57))
  pair = CoilSet { coil: coil_at(position, 80), is_pair: true }
  tab = open_with(Plan { experiment: Experiment { ..empty, field: 3 }, sets: [pair] })
  expect celsius(tab) == expected
}

test "three coils side by side are too hot as a stack" {
  sets = [Position(-17), 0, 17].map(position => single(coil_at(position, 80)))
  tab = open_with(Plan { experiment: Experiment { ..empty, field: 4 }, sets })
  expect unmet(tab).has("Heat") and celsius(tab) == 64
}

test "a solenoid of thick wire fails a tolerance that its smoothed field would meet" {
  coil = coil_at(0, 13.6, turns: 56, width: 151.7, depth: 6, wire: :awg10)
  sample = Sample { shape: :cylinder, diameter: 20.2, length: 4.2 }
  experiment = Experiment { ..bare, sample, spacing_error: 0.5, former_wall: 1, tolerance: 0.054 }
  tab = open_with(Plan { experiment, sets: [CoilSet { coil, is_pair: false }] })
  expect unmet(tab) == ["Evenness"] and finding(tab, "Evenness")[0] == "0.0554% at worst"
}

fn dots(tab: BrowserTab, kind: Str) -> List<Text> {
  (tab.attribute(css(".points.{kind}"), "d") else "").split('M').list()[1..].map(dot => Text(dot))
}

test "a small coil between two slices fails the points under it" {
  tab = open_with(solenoid_and_turn(112.5))
  expect outcome(tab) == "Doesn't pass" and unmet(tab) == ["Evenness"]
  expect finding(tab, "Evenness")
    == ["2.80% at worst", "Over 0.5% at 69 of 359 points. It's 2.45% if placed exactly."]
  expect tab.texts(css(".share b")) == ["99%"]
  missed = dots(tab, "missed")
  expect missed.size == 2 * 69 and missed.count(dot => dot.starts_with("112.50 ")) == 2 * 9
  expect missed.all(dot => dot.starts_with("112.50 ") or dot.ends_with("10.00h0"))
  expect dots(tab, "within").size == 2 * (359 - 69)
}

test "both coils of a pair get a slice, but not a coil that's on one or past the sample's end" {
  (plan, points, share) = each(
    (solenoid_and_turn(112.5, is_pair: true), "Over 0.5% at 138 of 485 points.", "99%"),
    (solenoid_and_turn(100), "Over 0.5% at 70 of 352 points.", "95%"),
    (solenoid_and_turn(400), "All 231 points are within 0.5%.", "100%"),
  )

  tab = open_with(plan)
  expect finding(tab, "Evenness")[1].starts_with(points)
  expect tab.texts(css(".share b")) == [share]
  expect (outcome(tab) == "Passes") == (share == "100%")
}

test "a solenoid in three sections fails at its joints" {
  sample = Sample { shape: :cylinder, diameter: 5, length: 1200 }
  section = coil_at(0, 5, turns: 400, width: 444, depth: 1.2)
  tab = open_with(Plan {
    experiment: Experiment { ..empty, sample, tolerance: 2 },
    sets: [single(section), CoilSet { coil: Coil { ..section, position: 449 }, is_pair: true }],
  })

  expect unmet(tab) == ["Evenness"] and tab.texts(css(".share b")) == ["99%"]
  expect (finding(tab, "Evenness")[0].cut('%').0.to_float() else 0.0) >= 46.0
  for joint in ["-224.", "224."] {
    expect dots(tab, "missed").any(dot => dot.starts_with(joint))
  }
}

test "a tube gets more points near a winding's ends, and more again for a part layer" {
  (turns, figure, points) = each(
    (400, "12.0% at worst", "All 257 points are within 20%."),
    (250, "54.2% at worst", "Over 20% at 256 of 365 points."),
  )

  sample = Sample { shape: :cylinder, diameter: 5, length: 200 }
  tab = open_with(Plan {
    experiment: Experiment { ..empty, sample, tolerance: 20 },
    sets: [single(coil_at(0, 8, turns: turns, width: 222, depth: 2.3))],
  })

  expect finding(tab, "Evenness")[0] == figure and finding(tab, "Evenness")[1].starts_with(points)
}

test "a pair's coils can be in each other's way" {
  tab = open_with(Plan {
    experiment: empty,
    sets: [CoilSet { coil: coil_at(8, 80), is_pair: true }],
  })

  expect finding(tab, "Clearance") == ["2 coils blocked", "A1 could hit A2. A2 could hit A1."]
}

test "a coil is blocked by the sample until its former is wide enough" {
  (narrow, wide) = (single(coil_at(0, 14.4)), single(coil_at(0, 14.5)))
  expect finding(open_with(Plan { experiment: empty, sets: [narrow] }), "Clearance")
    == ["1 coil blocked", "A could hit the sample."]
  expect finding(open_with(Plan { experiment: empty, sets: [wide] }), "Clearance")[0] == "Clear"
}

test "a clash names what's in the way" {
  expect finding(open_with(vapor_cell_at(16)), "Clearance")
    == ["2 coils blocked", "A1 could hit “Post”. A2 could hit “Post”."]
}

// The small pairs stand far off, where they do little to the field.
test "an even field doesn't pass if only the last pair of a full bench is blocked" {
  var plan = vapor_cell_at(51)
  plan.experiment.tolerance = 1
  for index in 0..7 {
    coil = coil_at(Position(400 + 30 * index), 10, turns: 1)
    plan.sets.push(CoilSet { coil, is_pair: true })
  }

  expect outcome(open_with(plan)) == "Passes"
  plan.sets[7].coil.position = 178
  tab = open_with(plan)
  expect outcome(tab) == "Doesn't pass" and unmet(tab) == ["Clearance"]
  expect finding(tab, "Clearance") == ["1 coil blocked", "H2 could hit “Photodiode”."]
}

test "an empty bench says what to do" {
  tab = open_with(Plan { ..examples.vapor_cell(), sets: [] })
  expect outcome(tab) == "Doesn't pass" and tab.texts(css(".share b")) == ["0%"]
  expect finding(tab, "Evenness") == ["No field", "Add a coil, or ask for a suggestion."]
}

test "a voltage that just meets its limit doesn't read as over it" {
  var plan = vapor_cell_at(52)
  plan.experiment.field = 3
  plan.experiment.supply.volts = 10.71
  tab = open_with(plan)
  expect not unmet(tab).has("Supply") and finding(tab, "Supply")[1].contains(" 10.71 of 10.71 V")
  tab.click("Power")
  enter(tab, "Voltage limit", "10.7")
  expect unmet(tab).has("Supply") and finding(tab, "Supply")[1] == "Could need 10.8 of 10.7 V."
}

test "a field that's just within tolerance doesn't read as over it" {
  sample = Sample { shape: :cylinder, diameter: 15.8, length: 6.1 }
  coil = coil_at(10.9, 17.9, turns: 25, width: 11.8, depth: 12, wire: :awg12)
  tab = open_with(Plan {
    experiment: Experiment { ..empty, sample, field: 0.1, tolerance: 1.379, former_wall: 1 },
    sets: [CoilSet { coil, is_pair: true }],
  })

  expect outcome(tab) == "Passes" and finding(tab, "Evenness")[0] == "1.377% at worst"
}

test "a small current and its voltage show whole" {
  var plan = vapor_cell_at(52)
  plan.experiment.field = 0.01
  tab = open_with(plan)
  tab.resize(1280, 800)
  expect finding(tab, "Supply")[0] == "0.006826 A at 0.0307 V"
  expect not tab.overflows_horizontally(css(".verdict > div"))
}
