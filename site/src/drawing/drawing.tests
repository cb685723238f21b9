import test_tabs { BrowserTab, css, open_tab }
import ../examples { Example }
import ../pages { number, open_with, points_of }

with test_tabs

fn rectangle(tab: BrowserTab, selector: Str) -> List<F64> {
  ["x", "y", "width", "height"].map(name => {
    text = tab.attribute(css(selector), name) else panic("{selector} has no {name}")
    (text.to_float() else panic("{text} isn't a number")).round_to(3)
  })
}

test "the sample, the supports and the coils are drawn at their sizes in millimeters" {
  tab = open_tab("/")
  expect rectangle(tab, ".drawing .sample") == [-25.0, -12.5, 50.0, 25.0]
  expect rectangle(tab, ".drawing .support:first-of-type rect") == [-6.35, -150.0, 12.7, 137.5]
  expect rectangle(tab, "[aria-label^='Coil A1'] > .channel") == [-65.0, 95.0, 16.0, 14.0]
  expect rectangle(tab, "[aria-label^='Coil A2'] > .former") == [47.0, 93.0, 20.0, 16.0]
  expect tab.texts(css(".coil-name")) == ["A1", "A2"]
}

test "a coil shows its 12 layers of 14 turns" {
  tab = open_tab("/")
  lines = tab.attribute(css("[aria-label^='Coil A2'] > .turns"), "d") else ""
  expect lines.starts_with("M49.785 95.555h14.440M49.785 96.665h14.440")
  expect lines.split('M').list().size == 1 + 12
}

test "a sphere is round, and a support is drawn on its own side of the axis" {
  tab = open_with(Example.cryostat.plan())
  expect rectangle(tab, ".drawing .sample") == [-35.0, -35.0, 70.0, 70.0]
  expect number(tab, css(".drawing .sample"), "rx") == 35.0
  expect rectangle(tab, ".drawing .support:first-of-type rect") == [-18.0, 35.0, 36.0, 215.0]
}

// The coils reach 109 mm from the axis, and are fitted into 244 of the frame's units.
test "the rulers and the bench share the drawing's scale" {
  var plan = examples.vapor_cell()
  plan.experiment.axis_height = 115
  tab = open_with(plan)
  scale = 244.0 / 109.0
  expect number(tab, css(".ruler-along text", text: "100"), "x")
    .is_near(500.0 + 100.0 * scale, 0.01)
  expect number(tab, css(".bench"), "y").is_near(300.0 + 115.0 * scale, 0.01)
}

// How far along the axis the outline round the center reaches.
fn half_length(tab: BrowserTab, outline: Str) -> F64 {
  points = points_of(tab.attribute(css(outline), "d") else "")
  points.filter(((_, y)) => y == 0.0).map(((z, _)) => z.abs()).min() else 0.0
}

test "the solid outline allows for spacing errors, and the dashed one doesn't" {
  tab = open_tab("/")
  expect half_length(tab, ".even").is_near(15.83, 0.05)
  expect half_length(tab, ".even-as-drawn").is_near(16.70, 0.05)
}
