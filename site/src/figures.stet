// Numbers as the page prints them.
import ./rules/experiment { Fine }

// To four decimal places at most, without the zeros at the end.
pub fn plain(number: F64) -> Text { (number.round_to(4) + 0.0).without_exponent() }

pub fn entered(number: Fine) -> Text { plain(F64(number.units) / 10_000.0) }

// To at least this many significant digits.
pub fn rounded(number: F64, digits: Int = 3) -> Text { number.to_fixed(places(number, digits)) }

// For a figure that's shown beside its limit, so that one which is just over never looks equal.
pub fn rounded_up(number: F64) -> Text {
  scale = 10.0.powi(places(number, 3))
  ((number * scale).ceil() / scale).to_fixed(places(number, 3))
}

pub fn percent_up(fraction: F64) -> Text { "{rounded_up(100.0 * fraction)}%" }

fn places(number: F64, digits: Int) -> Int {
  if number == 0.0 { return 0 }
  (F64(digits - 1) - number.abs().log10().floor()).to_int_clamped(0, 12)
}

expect [plain(40.0), plain(0.30000000004), plain(-0.0), plain(-2.5)] == ["40", "0.3", "0", "-2.5"]
expect [0.0, 0.012345, 1.5, 12345.6].map(it => rounded(it)) == ["0", "0.0123", "1.50", "12346"]
expect [3.0, 3.0001].map(rounded_up) == ["3.00", "3.01"]
