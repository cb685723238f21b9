import ../rules/clearance { is_clear }
import ../rules/coil { CoilSet }
import ../rules/experiment { Support }
import ../rules/fixtures { any_coil, bare, coil_at }
import ../rules/lengths { Allowance }
import ../rules/wire { Wire }

fn support_from(bytes: [u8; 4]) -> Support {
  Support {
    name: "Mount",
    side: :around,
    position: Mm.units((Int(bytes[0]) - 128) * 9),
    length: Mm.units(1 + Int(bytes[1]) * 3),
    offset: Mm.units(Int(bytes[2]) * 7),
    thickness: Mm.units(1 + Int(bytes[3]) * 7),
  }
}

fn is_pair_clear(coil: Coil, experiment: Experiment) -> Bool {
  is_clear(CoilSet { coil, is_pair: true }.coils(), experiment)
}

test "a pair that's been fitted is clear, and one that was clear already isn't changed" (
  supports: List<[u8; 4]>,
  spacing_error: Allowance,
  wire: Wire,
  bytes: [u8; 6],
) {
  experiment = Experiment { ..bare, supports: supports.map(support_from), spacing_error }
  wanted = any_coil(wire, bytes)
  fitted = Rooms.for_pair(experiment).fit(wanted)
  if fitted is some(coil) { expect is_pair_clear(coil, experiment) }

  // Rounding may cost a tenth of a millimeter on each side, and a former needs a bore.
  with_more_room = Experiment { ..experiment, former_wall: 2.1 }
  if wanted.radius > 2 and is_pair_clear(wanted, with_more_room) { expect fitted == wanted }
}

// The pocket is from 25 to 85 along the axis, and from 10 to 60 out from it.
test "a coil that's too large is cut down to its pocket, on whichever side the supports are" {
  side = each(1, -1)
  experiment = Experiment {
    ..bare,
    spacing_error: 0.5,
    supports: [
      Support { name: "Core", side: :around, position: 0, length: 2000, offset: 0, thickness: 10 },
      Support {
        name: "Chamber",
        side: :around,
        position: 0,
        length: 50,
        offset: 0,
        thickness: 300,
      },
      Support { name: "Lid", side: :above, position: 0, length: 2000, offset: 60, thickness: 240 },
      Support {
        name: "End",
        side: :below,
        position: Mm(side * 585),
        length: 1000,
        offset: 0,
        thickness: 300,
      },
    ],
  }

  expect Rooms.for_pair(experiment).fit(coil_at(40, 30, turns: 4900, width: 77.7, depth: 77.7))
    == coil_at(54.7, 12.2, turns: 49 * 43, width: 54.4, depth: 47.8)
}

test "there's no room under a bench that's too close" {
  expect Rooms.for_pair(Experiment { ..bare, axis_height: each(0.1, 3) }).fit(coil_at(40, 30))
    is none
}
