import test_tabs { BrowserTab, css, open_tab }
import ../examples
import ../pages { number, open_with, points_of }
import ../rules/experiment { Fine }
import ../rules/fixtures { vapor_cell_at }

with test_tabs

// Reads a curve's value as a person would, against the chart's own labels for 0 and 1.
fn value_at(tab: BrowserTab, chart: Str, curve: Str, z: F64) -> F64 {
  zero = number(tab, css("{chart} .up", text: "0"), "y") - 4.0
  one = number(tab, css("{chart} .up", text: "1"), "y") - 4.0
  middle = number(tab, css("{chart} .along", text: "Sample"), "x")
  x = middle + z / 25.0 * (middle - number(tab, css("{chart} .span"), "x"))
  points = points_of(tab.attribute(css("{chart} {curve}"), "d") else "")
  after = points.find_where(point => point.0 >= x) else panic("it's off the chart")
  ((x0, y0), (x1, y1)) = (points[after - 1], points[after])
  (zero - y0 - (y1 - y0) * (x - x0) / (x1 - x0)) / (zero - one)
}

// A thin loop of radius 101.66 mm is 1.507 times as strong at its middle as it is 57 mm away.
test "each coil gives half of the 2 mT at the center, and more at its own middle" {
  tab = open_tab("/")
  expect value_at(tab, ".sum", ".total", 0.0).is_near(2.0, 0.005)
  expect value_at(tab, ".sum", ".part:first-of-type", 0.0).is_near(1.0, 0.005)
  expect value_at(tab, ".sum", ".part:first-of-type", -57.0).is_near(1.507, 0.01)
  expect tab.texts(css(".sum figcaption span"))
    == ["Each coil and their total along the axis, in mT"]
}

test "the total includes the background, whichever way the current runs" {
  (background, each_coil) = each((Fine(0.5), 0.75), (-0.5, 1.25))
  var plan = vapor_cell_at(52)
  plan.sets[0].coil.is_reversed = each(false, true)
  plan.experiment.background = background
  tab = open_with(plan)
  expect value_at(tab, ".sum", ".total", 0.0).is_near(2.0, 0.005)
  expect value_at(tab, ".sum", ".part:first-of-type", 0.0).is_near(each_coil, 0.005)
  expect tab.texts(css(".sum figcaption span"))[0].ends_with("The total includes the background.")

  // The pair is symmetric, so the second coil gives at 120 what the first does at -120.
  coils = [-120.0, 120.0].sum(z => value_at(tab, ".sum", ".part:first-of-type", z))
  expect (value_at(tab, ".sum", ".total", 120.0) - coils).is_near(2.0 - 2.0 * each_coil, 0.005)
}

// Summing the turns gives 0.887% more field at each end of the sample's axis.
test "the close-up shows the ends of the sample rising out of the tolerance" {
  tab = open_tab("/")
  expect value_at(tab, ".close-up", ".total", 25.0).is_near(0.887, 0.005)
  band = css(".close-up .tolerance")
  half = number(tab, css(".close-up .up", text: "0.5"), "y") - 4.0
  expect number(tab, band, "y").is_near(half, 0.01)
}

test "a background against the coils makes the close-up's change a larger share of the field" {
  var plan = examples.vapor_cell()
  plan.experiment.background = -0.5
  expect value_at(open_with(plan), ".close-up", ".total", 25.0).is_near(1.25 * 0.887, 0.005)
}

test "with no field there are no charts" {
  tab = open_tab("/")
  expect tab.count(css(".chart")) == 2
  tab.click("Remove")
  expect tab.count(css(".chart")) == 0
}
