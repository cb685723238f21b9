import test_tabs { BrowserTab, open_tab }
import ../examples { Example }
import ../pages { enter, open_with, saved_plan }

with test_tabs

fn heights(tab: BrowserTab) -> List<Text> { [tab.value("Axis height"), tab.value("Reach outward")] }

test "a post stays on the bench when the axis moves, and one Undo brings both back" {
  tab = open_tab("/")
  tab.click("Supports")
  enter(tab, "Axis height", "200")
  expect heights(tab) == ["200", "187.5"]
  tab.click("Undo")
  expect heights(tab) == ["150", "137.5"] and tab.is_disabled("Undo")
  for (axis, reach) in [("120", "107.5"), ("10", "0.1"), ("150", "137.5")] {
    enter(tab, "Axis height", axis)
    expect tab.value("Reach outward") == reach
  }

  expect saved_plan(tab) == examples.vapor_cell()
}

test "a post that stops short of the bench is left as it is when the axis moves" {
  tab = open_tab("/")
  tab.click("Supports")
  enter(tab, "Reach outward", "100")
  enter(tab, "Axis height", "200")
  expect heights(tab) == ["200", "100"]
}

test "a support above the axis is left as it is when the axis moves" {
  tab = open_with(Example.cryostat.plan())
  tab.click("Supports")
  for axis in ["300", "100"] {
    enter(tab, "Axis height", axis)
    expect heights(tab) == [axis, "215"]
  }
}

test "a post that goes past the bench is only changed when the axis is" {
  var plan = examples.vapor_cell()
  plan.experiment.axis_height = 120
  tab = open_with(plan)
  tab.click("Supports")
  enter(tab, "Axis height", "120.0")
  expect saved_plan(tab) == plan
  enter(tab, "Axis height", "130")
  expect heights(tab) == ["130", "117.5"]
}

test "of four supports, only those below that reach the bench follow the axis" {
  set_time_limit(120s)
  tab = open_with(Example.empty.plan())
  tab.click("Supports")
  for (side, gap, reach) in [
    ("Below", "10", "140"),
    ("Below", "30", "130"),
    ("Below", "10", "139.9"),
    ("All round", "10", "140"),
  ] {
    tab.click("Add a support")
    tab.type("Side of the axis", side)
    enter(tab, "Gap from axis", gap)
    enter(tab, "Reach outward", reach)
  }

  enter(tab, "Axis height", "200")
  expect saved_plan(tab).experiment.supports.map(it => it.thickness) == [190, 170, 139.9, 140]
}
