fn bell(x: F64) -> F64 { 1.0 / (1.0 + (x / 0.2).powi(2)) }

test "a peak is never missed, wherever it falls between the places that are tried" {
  at = F64(each(-20..=20)) / 20.3
  whole = Stretch { middle: 0.0, reach: 1.0, heights: (bell(-1.0 - at), bell(-at), bell(1.0 - at)) }
  expect 1.0 <= highest(whole, x => bell(x - at), (_, reach) => reach <= 0.2 / 8.0) <= 1.01
}
