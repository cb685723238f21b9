// Where the bench falls in the drawing's frame. On the bench, z is millimeters along the axis and y
// is millimeters above it.
import ../rules/clearance { Box, former_box, sample_box }
import ../rules/lengths { mm }
import ../rules/plan { Plan }

// The margin is kept free on each side, for the labels and the ruler.
pub data Frame { width: F64, height: F64, margin: F64 }

// The sample's center is drawn at (x, y), and a millimeter is `scale` units of the frame.
pub data Camera { x: F64, y: F64, scale: F64 }

pub fn Camera.across(self, z: F64) -> F64 { @x + z * @scale }

pub fn Camera.down(self, height: F64) -> F64 { @y - height * @scale }

pub fn Camera.z_at(self, across: F64) -> F64 { (across - @x) / @scale }

pub fn Camera.height_at(self, down: F64) -> F64 { (@y - down) / @scale }

// As an SVG transform, for drawing in millimeters.
pub fn Camera.transform(self) -> Text { "translate({@x} {@y}) scale({@scale} {-@scale})" }

// A box from the rules, in millimeters.
pub data Extent { left: F64, right: F64, inner: F64, outer: F64 }

pub fn Extent.new(box: Box) -> Extent {
  Extent {
    left: F64(box.left) / 1000.0,
    right: F64(box.right) / 1000.0,
    inner: F64(max(box.inner, 0)) / 1000.0,
    outer: F64(box.outer) / 1000.0,
  }
}

pub fn Extent.width(self) -> F64 { @right - @left }

pub fn Extent.middle(self) -> F64 { (@left + @right) / 2.0 }

// How far the sample and the coils reach from the center, along the axis and away from it.
pub fn reach(plan: Plan) -> (F64, F64) {
  sample = Extent(sample_box(plan.experiment.sample))
  var along = 2.0 * sample.right, out = 2.0 * sample.outer

  // An empty bench shows the room that there is for coils.
  if plan.sets.is_empty() { out = max(out, mm(plan.experiment.axis_height)) }
  for coil in plan.coils() {
    former = Extent(former_box(coil, plan.experiment))
    along = max(along, max(-former.left, former.right))
    out = max(out, former.outer)
  }

  (along, out)
}

pub fn Camera.fitting(plan: Plan, frame: Frame) -> Camera {
  (along, out) = reach(plan)
  (x, y) = (frame.width / 2.0, frame.height / 2.0)
  Camera { x, y, scale: min((x - frame.margin) / along, (y - frame.margin) / out) }
}

// The picture holds still through small changes, until the coils outgrow it or are lost in it.
pub fn Camera.refitted(self, plan: Plan, frame: Frame) -> Camera {
  ideal = Camera.fitting(plan, frame)
  if 0.65 <= @scale / ideal.scale <= 1.12 { Camera { ..ideal, scale: @scale } } else { ideal }
}

// The round numbers from low to high, in the smallest step of 1, 2 or 5 that's at least `gap`.
pub fn ticks(low: F64, high: F64, gap: F64) -> List<F64> {
  power = 10.0.pow(gap.log10().floor())
  step = [1.0, 2.0, 5.0].map(it => it * power).first_where(it => it >= gap) else (10.0 * power)
  first = (low / step).ceil()
  count = ((high / step).floor() - first + 1.0).to_int_clamped(0, 200)
  List.filled_by(count, index => (first + F64(index)) * step)
}

expect ticks(-45.0, 60.0, 13.0) == [-40.0, -20.0, 0.0, 20.0, 40.0, 60.0]
expect ticks(1.0, 250.0, 60.0) == [100.0, 200.0]
