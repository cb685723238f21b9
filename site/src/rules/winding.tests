import json

// AWG 18 is 1.11 mm across, so this holds 10 turns in each of 4 layers.
const small = Channel { width: 11.1, depth: 5.5 }

fn wound(turns: Int) -> Winding { Winding.of(:awg18, small, turns) else panic("these fit") }

expect small.capacity(:awg18) == 40
expect Channel { width: 11.0, depth: 5.6 }.capacity(:awg18) == 45

test "a winding has from one turn to a full channel" {
  expect Winding.of(:awg18, small, 0) is none
  expect Winding.of(:awg18, small, 41) is none
  expect wound(40).layers() == Layers { full: 4, turns_each: 10, left_over: 0 }
  expect wound(23).layers() == Layers { full: 2, turns_each: 10, left_over: 3 }
  expect wound(1).layers().count() == 1
}

// A tenth of a millimeter over 100 turns is a micron on each, so this fixes every outer diameter.
table hundred_turns_wide(wire: Wire) -> Length {
  :awg10 => 270.3
  :awg12 => 216.3
  :awg14 => 173.2
  :awg16 => 138.4
  :awg18 => 111.0
  :awg20 => 89.2
  :awg22 => 71.4
  :awg24 => 57.7
  :awg26 => 46.2
  :awg28 => 37.3
  :awg30 => 30.2
  :awg32 => 24.9
}

test "a layer holds 100 turns at the listed width, and 99 if it's any narrower" {
  for wire in Wire.all {
    width = hundred_turns_wide(wire)
    expect Channel { width, depth: 3 }.turns_per_layer(wire) == 100
    expect Channel { width: width - 0.1, depth: 3 }.turns_per_layer(wire) == 99
  }
}

test "thicker wire keeps only the turns that fit" {
  expect wound(40).rewound(:awg12, small)?.turns == 10
  expect wound(40).rewound(:awg30, small)?.turns == 40
  expect wound(40).rewound(:awg10, Channel { width: 2.7, depth: 50 }) is none
}

test "a saved winding that doesn't fit can't be read" {
  text = json.encode(wound(40))
  expect json.try_decode<Winding>(text) == wound(40)
  expect json.try_decode<Winding>(text.replace("40", "41")) is none
  expect json.try_decode<Winding>(text.replace("40", "39.5")) is none
}
