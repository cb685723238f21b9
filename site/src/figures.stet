// Numbers as the page prints them.

// To four decimal places at most, without the zeros at the end.
pub fn plain(number: F64) -> Text { (number.round_to(4) + 0.0).without_exponent() }

expect [plain(40.0), plain(0.30000000004), plain(-0.0), plain(-2.5)] == ["40", "0.3", "0", "-2.5"]
