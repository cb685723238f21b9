// The highest point of a curve, which is found by halving it until each part is a plain arc.

// It goes `reach` to each side of its middle. The heights are at its left, middle and right.
pub data Stretch { middle: F64, reach: F64, heights: (F64, F64, F64) }

// `is_smooth` is given a stretch's middle and reach. The result errs on the high side.
pub fn highest(whole: Stretch, height_at: fn(F64) -> F64, is_smooth: fn(F64, F64) -> Bool) -> F64 {
  var best = 0.0, pending: List<Stretch> = [whole]
  while pending.pop() is some(it) {
    (left, middle, right) = it.heights
    if is_smooth(it.middle, it.reach) {
      best = max(best, crest(left, middle, right))
      continue
    }

    reach = it.reach / 2.0
    (before, after) = (it.middle - reach, it.middle + reach)
    pending.push(Stretch { middle: before, reach, heights: (left, height_at(before), middle) })
    pending.push(Stretch { middle: after, reach, heights: (middle, height_at(after), right) })
  }

  best
}

// An arc whose top is between its ends rises above these three by up to an eighth of its bend. This
// allows twice that, since it isn't quite a parabola.
fn crest(left: F64, middle: F64, right: F64) -> F64 {
  (top, bend) = (max(middle, max(left, right)), 2.0 * middle - left - right)
  if bend > (right - left).abs() / 4.0 { top + bend / 4.0 } else { top }
}
