// Numbers as the page prints them.
import ./rules/experiment { Fine, Limit, Percent, Supply, float }
import ./rules/load { Load }

// To four decimal places at most, without the zeros at the end.
pub fn plain(number: F64) -> Text { (number.round_to(4) + 0.0).without_exponent() }

pub fn entered(number: Fine) -> Text { plain(F64(number.units) / 10_000.0) }

// To at least this many significant digits.
pub fn rounded(number: F64, digits: Int = 3) -> Text { number.to_fixed(places(number, digits)) }

// The current and the voltage, with more digits if those would take one over a limit that it meets.
pub fn setting(load: Load, supply: Supply) -> Text {
  amps = rounded_within(load.amps, 4, float(supply.amps))
  "{amps} A at {rounded_within(load.volts(), 3, float(supply.volts))} V"
}

fn rounded_within(number: F64, digits: Int, limit: F64) -> Text {
  least = places(number, digits)
  number.to_fixed(places_within(number, least, limit, (it, count) => it.round_to(count)))
}

// For a figure that's shown beside its limit. One that's just over never looks equal, and one that
// meets it gets as many digits as it needs not to look over.
pub fn rounded_up(number: F64, limit: F64) -> Text {
  count = places_within(number, places(number, 3), limit, ceiling)
  ceiling(number, count).to_fixed(count)
}

// Any limit is a fraction too, so that they're compared just as the verdict compares them.
pub fn percent_up(fraction: F64, limit: F64? = none) -> Text {
  var count = places(100.0 * fraction, 3) + 2
  if limit is some(it) { count = places_within(fraction, count, it, ceiling) }
  "{(100.0 * ceiling(fraction, count)).to_fixed(count - 2)}%"
}

// The fewest places, from `least` up, at which rounding doesn't take a number over a limit that it
// meets. It never takes more places than the limit has.
fn places_within(number: F64, least: Int, limit: F64, round: fn(F64, Int) -> F64) -> Int {
  var count = least
  while number <= limit < round(number, count) { count += 1 }

  count
}

// Scaling may round either way, so the result is held against the number itself.
fn ceiling(number: F64, count: Int) -> F64 {
  scale = 10.0.powi(count)
  nearest = (number * scale).round()
  (if nearest / scale < number { nearest + 1.0 } else { nearest }) / scale
}

fn places(number: F64, digits: Int) -> Int {
  if number == 0.0 { return 0 }
  (F64(digits - 1) - number.abs().log10().floor()).to_int_clamped(0, 12)
}

expect [plain(40.0), plain(0.30000000004), plain(-0.0), plain(-2.5)] == ["40", "0.3", "0", "-2.5"]
expect [0.0, 0.012345, 1.5, 12345.6].map(it => rounded(it)) == ["0", "0.0123", "1.50", "12346"]
expect [3.0, 3.0001].map(it => rounded_up(it, 3.0)) == ["3.00", "3.01"]
expect percent_up(0.013761) == "1.38%" and percent_up(0.013761, limit: 0.01379) == "1.377%"

expect [10.69, 10.701, 10.71, 10.711].map(it => rounded_up(it, 10.71))
  == ["10.7", "10.71", "10.71", "10.8"]

expect setting(Load { amps: 123.46, ohms: 1.0 }, Supply { amps: 123.47, volts: 200, watts: 1 })
  == "123.46 A at 123 V"

test "a figure that's exactly its limit reads as that, and the next one up reads as over" (
  limit: Limit,
  tolerance: Percent,
) {
  just_over = 1.0 + 2.3e-16
  (exact, fraction) = (float(limit), F64(tolerance.units) / 1e6)
  expect rounded_up(exact, exact).to_float() == exact
  expect (rounded_up(exact * just_over, exact).to_float() else 0.0) > exact

  shown = entered(tolerance).to_float() else panic("it's a number")
  expect percent_up(fraction, limit: fraction).cut('%').0.to_float() == shown
  expect (percent_up(fraction * just_over, limit: fraction).cut('%').0.to_float() else 0.0) > shown
}
