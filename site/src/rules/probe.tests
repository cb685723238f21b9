import ./field { total_field }
import ./fixtures { any_coil, any_large_coil, between, coil_at, probe_of }
import ./lengths { Length, Mm, Position, mm, nearest_position }
import ./model { biot_savart, field_as_built, unevenness_as_built }
import ./wire { Wire }

// One turn of AWG 16 on this floor is a thin loop of radius 99.992 mm.
fn thin_loop(position: Mm) -> Coil { coil_at(position, 99.3, turns: 1, wire: :awg16) }

// Moves each coil by some tenths of a millimeter, and measures that one build.
fn deviation_as_built(coils: [Coil], shifts: [Int], z: F64, r: F64) -> F64 {
  var sources = List<Source>()
  for index, coil in coils {
    sources.push(Source(Coil { ..coil, position: coil.position + Mm.units(shifts[index]) }))
  }

  center = total_field(sources, 0.0, 0.0)
  total_field(sources, z, r).minus(center).strength() / center.strength()
}

test "a Helmholtz pair falls off by the textbook's fourth powers" {
  probe = probe_of([thin_loop(-50), thin_loop(50)], 0.0)
  expect probe.read(0.0, 0.0).as_drawn == 0.0

  // After the fourth power come the sixth, and a square because the loops are 8 µm too small.
  expect probe.read(10.0, 0.0).change.is_near(-1.152e-4 + 1.262e-6 + 1.54e-6, 1e-7)
  expect probe.read(0.0, 10.0).change.is_near(-0.432e-4 - 0.394e-6 - 0.77e-6, 1e-7)

  // With no spacing error, the worst case only adds 0.12 parts per million for the field's own.
  reading = probe.read(each(0.0, 10.0), 0.0)
  expect (reading.at_worst - reading.as_drawn).is_near(1.2e-7, 1e-10)
}

test "reversing every coil changes nothing but the field's direction" {
  coils = [thin_loop(-50), thin_loop(50)]
  backward = probe_of(coils.map(coil => Coil { ..coil, is_reversed: true }), 0.5)
  expect backward.center < 0.0
  expect backward.read(10.0, 5.0) == probe_of(coils, 0.5).read(10.0, 5.0)
}

test "there's nothing to measure against without a field at the center" {
  expect Probe.of([], 0.5) is none
  opposed = [thin_loop(-50), Coil { ..thin_loop(50), is_reversed: true }]
  expect Probe.of(opposed, each(0.0, 0.5)) is none
}

type Shift = Int where -10 <= it <= 10
type Offset = Int where -30 <= it <= 30

test "no build within the spacing error is worse than the worst case" (
  shifts: [Shift; 4],
  z: Offset,
  r: Offset,
) {
  coils = [
    coil_at(-75, 80, turns: 90),
    coil_at(-19, 80, turns: 40),
    coil_at(21, 70, turns: 35),
    Coil { ..coil_at(60, 110, turns: 15), is_reversed: true },
  ]

  built = deviation_as_built(coils, shifts.map(it => Int(it)), F64(z), F64(r.abs()))
  expect built <= probe_of(coils, 1.0).read(F64(z), F64(r.abs())).at_worst + 1e-12
}

test "the worst case is close to one that could really be built" {
  coils = [coil_at(-43, 80), coil_at(43, 80)]
  var worst_built = 0.0
  for shifts in [[-5, -5], [-5, 5], [5, -5], [5, 5]] {
    worst_built = max(worst_built, deviation_as_built(coils, shifts, 15.0, 0.0))
  }

  expect worst_built <= probe_of(coils, 0.5).read(15.0, 0.0).at_worst <= 1.1 * worst_built
}

test "coils that nearly cancel never read better than their turns do" {
  coils = [
    coil_at(-42.8, 80),
    coil_at(42.8, 80),
    Coil { ..coil_at(0, each(115, 114.4, 114.3), turns: 200, width: 22.2), is_reversed: true },
  ]

  probe = probe_of(coils, 0.0)
  expect probe.weakest_center <= field_as_built(coils, [0.0; 3], 0.0, 0.0).axial.abs()
  for z in [0.01, 0.1, 1.0, 5.0, 10.0] {
    expect unevenness_as_built(coils, [0.0; 3], z, z) <= probe.read(z, z).at_worst
  }
}

// At either end of its range this small coil is far from the sample, and halfway it's round it.
test "a coil may do its worst partway through its spacing error" {
  coils = [
    coil_at(-1000, 1990, turns: 2500, width: 55.5, depth: 55.5),
    coil_at(1000, 1990, turns: 2500, width: 55.5, depth: 55.5),
    Coil { ..coil_at(10, 3, turns: 1, width: 1.2, depth: 1.2), is_reversed: true },
  ]

  probe = probe_of(coils, 20.0)
  shifts = [-20.0, 20.0, F64(each(-12..=-8))]
  expect probe.weakest_center <= field_as_built(coils, shifts, 0.0, 0.0).axial
  expect unevenness_as_built(coils, shifts, 1.0, 1.0) <= probe.read(1.0, 1.0).at_worst
}

// A whole pitch to either side, the turns look just as they do in the drawing.
test "a solenoid whose ripple is as long as its spacing error may do its worst partway" {
  coils = [coil_at(0, 11.5, turns: 56, width: 151.7, depth: 6, wire: :awg10)]
  built = unevenness_as_built(coils, [0.3 * F64(each(-9..=9))], 0.0, 9.4)
  expect built <= probe_of(coils, 2.7).read(0.0, 9.4).at_worst
}

test "no build of any coil is worse than its worst case, or weaker than its weakest" (
  wire: Wire,
  shape: [u8; 6],
  sizes: [u8; 3],
  shift: Shift,
) {
  helmholtz = [-1000, 1000].map(at => coil_at(Position(at), 1990, turns: 300, width: 40))
  coil = any_coil(wire, shape)
  error = F64(between(1.0, 200.0, sizes[0])) / 10.0
  (z, r) = (F64(sizes[1]) / 8.0, mm(coil.radius) * F64(sizes[2]) / 255.0)
  for coils in [[coil][..], helmholtz + [coil]] {
    probe = Probe.of(coils, error) else continue
    shifts = coils.map(_ => error * F64(shift) / 10.3)
    expect probe.weakest_center <= field_as_built(coils, shifts, 0.0, 0.0).axial.abs()
    expect unevenness_as_built(coils, shifts, z, r) <= probe.read(z, r).at_worst
  }
}

// The points crowd toward the bore's surface, where the separate turns show most.
test "nowhere in its spacing error does a coil of any size do more than is allowed for" (
  wire: Wire,
  shape: [u8; 6],
  sizes: [u8; 4],
) {
  set_time_limit(120s)
  drawn = if each(false, true) { any_large_coil(wire, shape) } else { any_coil(wire, shape) }
  half_width = mm(drawn.winding.channel.width) / 2.0
  coil = Coil { ..drawn, position: nearest_position(half_width * F64(sizes[0]) / 200.0) }
  error = F64(between(1.0, 200.0, sizes[1])) / 10.0
  gap = F64(between(1.0, 1000.0, sizes[2]) - 1) / 100.0
  (z, r) = (F64(sizes[3]) / 8.0, max(mm(coil.radius) - gap, 0.0))
  expect_every_shift_is_allowed_for(coil, error, z, r)
}

test "the worst case allows for a faint ripple on the axis of a narrow bore" {
  coil = coil_at(68.9, 1.6, turns: 254, width: 195.4, depth: 1.8, wire: :awg20)
  expect_every_shift_is_allowed_for(coil, 0.7, 9.125, 0.03)
}

fn expect_every_shift_is_allowed_for(coil: Coil, error: F64, z: F64, r: F64) {
  probe = Probe.of([coil], error) else return
  reading = probe.read(z, r)
  allowed = reading.at_worst * probe.weakest_center - reading.as_drawn * probe.center.abs()
  source = Source(coil)
  difference = source.field_at(z, r).minus(source.field_at(0.0, 0.0))
  for step in -47..=47 {
    shift = error * F64(step) / 47.0
    center = source.field_at(-shift, 0.0)
    expect probe.weakest_center <= center.strength()
    expect source.field_at(z - shift, r).minus(center).minus(difference).strength() <= allowed
  }
}

test "behind a former's wall, the allowance for ripple fails nothing that could be built" {
  coils = [coil_at(0, 12, turns: 5190, width: 200, depth: 9, wire: :awg24)]
  built = unevenness_as_built(coils, [-2.0], 20.0, 11.0)
  expect built <= probe_of(coils, 2.0).read(20.0, 11.0).at_worst <= 1.01 * built
}

// With the coils this far off, each does its worst at one end of its spacing error.
test "every coil of a full bench counts toward the worst case and the weakest center" (
  z: Offset,
  r: Offset,
) {
  coils = List.filled_by(each(1..=16), index => Coil {
    ..coil_at(Position(25 * index - 190), Length(200 + 7 * index), turns: 1 + index % 3),
    is_reversed: index % 5 == 4,
  })

  (along, out) = (F64(z), F64(r.abs()))
  (drawn, center) =
    (coils.map(_ => 0.0), field_as_built(coils, coils.map(_ => 0.0), 0.0, 0.0).axial)
  var weakest = center, deviation = center * unevenness_as_built(coils, drawn, along, out)
  for coil in coils {
    centers = [0.0, -2.0, 2.0].map(shift => biot_savart(coil, -shift, 0.0))
    differences = [0.0, -2.0, 2.0].map(
      shift => biot_savart(coil, along - shift, out).minus(biot_savart(coil, -shift, 0.0))
    )
    weakest -= largest_change(centers)
    deviation += largest_change(differences)
  }

  probe = probe_of(coils, 2.0)
  expect 0.0 <= 1.0 - probe.weakest_center / weakest <= 2e-7
  expect 0.0 <= probe.read(along, out).at_worst - deviation / weakest <= 4e-7
}

fn largest_change(fields: [Field]) -> F64 {
  max(fields[1].minus(fields[0]).strength(), fields[2].minus(fields[0]).strength())
}
