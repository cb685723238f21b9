import test_tabs { BrowserTab, css, open_tab }
import ../pages { enter, outcome }

with test_tabs

// Puts the pointer at a place on the bench, by the transform that the drawing is using.
fn point(tab: BrowserTab, z: F64, y: F64) {
  [across, down, scale, _] = transform(tab) else panic("the transform has four numbers")
  tab.point_at(css("#drawing"), across + z * scale, down - y * scale)
}

fn transform(tab: BrowserTab) -> List<F64> {
  text = tab.attribute(css(".to-scale"), "transform") else ""
  text.replace("(", " ").replace(")", " ").words().list().filter_map(word => word.to_float())
}

fn drag(tab: BrowserTab, from: (F64, F64), to: (F64, F64)) {
  point(tab, from.0, from.1)
  tab.pointer_down()
  point(tab, (from.0 + to.0) / 2.0, (from.1 + to.1) / 2.0)
  point(tab, to.0, to.1)
}

fn placing(tab: BrowserTab) -> Text { "{tab.value("Position")} by {tab.value("Inner radius")}" }

test "dragging either coil of a pair moves both, shows the result at once, and is one step" {
  tab = open_tab("/")
  drag(tab, (-57.0, 40.0), (-51.0, 42.0))
  expect outcome(tab) == "Passes" and tab.texts(css(".dimension")) == ["102 mm"]
  tab.pointer_up()
  expect placing(tab) == "51 by 95"
  tab.click("Undo")
  expect placing(tab) == "57 by 95" and tab.is_disabled("Undo")
}

test "dragging away from the axis enlarges a coil, on either side" {
  tab = open_tab("/")
  drag(tab, (57.0, 100.0), (58.0, 110.0))
  tab.pointer_up()
  expect placing(tab) == "57 by 105"
  drag(tab, (57.0, -60.0), (57.0, -70.0))
  tab.pointer_up()
  expect placing(tab) == "57 by 115"
}

test "the drawing stays put while a coil is held, however much the verdict has to say" {
  tab = open_tab("/")
  tab.click("Power")
  enter(tab, "Current limit", "0.01")
  tab.click("Sample")
  enter(tab, "Field", "0.01")
  tab.resize(1280, 900)
  before = tab.bounding_box(css("#drawing")).y
  drag(tab, (57.0, 40.0), (110.0, 40.0))
  expect tab.bounding_box(css("#drawing")).y == before
  tab.pointer_up()
  expect tab.bounding_box(css("#drawing")).y != before
}

test "a click moves nothing, and a drag that's interrupted is dropped" {
  tab = open_tab("/")
  drag(tab, (57.0, 40.0), (57.6, 40.0))
  tab.pointer_up()
  drag(tab, (57.0, 40.0), (10.0, 40.0))
  expect tab.count(css(".coil.blocked")) == 2
  tab.press("escape")
  point(tab, 20.0, 40.0)
  tab.pointer_up()
  expect placing(tab) == "57 by 95" and tab.is_disabled("Undo")
}

test "undoing a coil while it's being dragged lets go of it" {
  tab = open_tab("/")
  tab.click("Add a pair")
  enter(tab, "Position", "100")
  drag(tab, (100.0, 40.0), (110.0, 40.0))
  for _ in 0..2 { tab.press("ctrl+z") }

  point(tab, 120.0, 40.0)
  tab.pointer_up()
  expect tab.count(css(".coil")) == 2 and placing(tab) == "57 by 95"
}

test "an entry that's still in its field is kept when a drag begins" {
  tab = open_tab("/")
  tab.type("Inner radius", "96")
  drag(tab, (57.0, 40.0), (50.0, 40.0))
  tab.pointer_up()
  expect placing(tab) == "50 by 96"
}

test "a second finger doesn't disturb a drag" {
  tab = open_tab("/")
  [across, down, scale, _] = transform(tab) else panic("the transform has four numbers")
  tab.finger_down(css("#drawing"), across + 57.0 * scale, down - 80.0)
  tab.finger_down(css("#drawing"), across - 57.0 * scale, down - 80.0, finger: 2)
  tab.finger_move(css("#drawing"), 100.0, 100.0, finger: 2)
  tab.finger_up(finger: 2)
  tab.finger_move(css("#drawing"), across + 70.0 * scale, down - 80.0)
  tab.finger_up()
  expect placing(tab) == "70 by 95"
}

test "the arrow keys move the coil that has the focus" {
  tab = open_tab("/")
  tab.press_in("Coil A1 in the drawing", "right")
  tab.press("shift+up")
  expect placing(tab) == "56.9 by 96"
}

test "the view pans and zooms without changing the plan, and can be fitted again" {
  tab = open_tab("/")
  before = transform(tab)
  tab.point_at(css("#drawing"), 100.0, 100.0)
  tab.pointer_down()
  tab.point_at(css("#drawing"), 140.0, 100.0)
  tab.pointer_up()
  expect transform(tab)[0].is_near(before[0] + 40.0, 0.1)
  tab.click("Zoom in")
  expect transform(tab)[2] == 2.0 * before[2] and tab.is_disabled("Undo")
  tab.click("Show all")
  expect transform(tab) == before
}

test "the keyboard can pan and zoom too, and keys that move a coil leave the view alone" {
  tab = open_tab("/")
  before = transform(tab)
  tab.press_in(css("#drawing"), "right")
  tab.press("up")
  expect transform(tab)[..3] == [before[0] - 100.0, before[1] + 60.0, before[2]]
  tab.press("+")
  expect transform(tab)[2] > before[2] and tab.is_disabled("Undo")
  tab.press("0")
  expect transform(tab) == before
  tab.press_in("Coil A2 in the drawing", "right")
  expect transform(tab) == before and placing(tab) == "57.1 by 95"
}

test "the picture holds still through a small change, and makes room for a large one" {
  tab = open_tab("/")
  before = transform(tab)
  enter(tab, "Inner radius", "100")
  expect transform(tab) == before
  enter(tab, "Inner radius", "204")
  expect transform(tab)[2].is_near(before[2] / 2.0, 1e-9)
}
