import test_tabs { BrowserTab, css, open_tab }

with test_tabs

fn rectangle(tab: BrowserTab, selector: Str) -> List<F64> {
  ["x", "y", "width", "height"].map(name => {
    text = tab.attribute(css(selector), name) else panic("{selector} has no {name}")
    (text.to_float() else panic("{text} isn't a number")).round_to(3)
  })
}

test "the sample, the supports and the coils are drawn at their sizes in millimeters" {
  tab = open_tab("/")
  expect rectangle(tab, ".drawing .sample") == [-25.0, -12.5, 50.0, 25.0]
  expect rectangle(tab, ".drawing .support:first-of-type rect") == [-6.35, -150.0, 12.7, 137.5]
  expect rectangle(tab, "[aria-label^='Coil A1'] > .channel") == [-65.0, 95.0, 16.0, 14.0]
  expect rectangle(tab, "[aria-label^='Coil A2'] > .former") == [47.0, 93.0, 20.0, 16.0]
  expect tab.texts(css(".coil-name")) == ["A1", "A2"]
}

test "a coil shows its 12 layers of 14 turns" {
  tab = open_tab("/")
  lines = tab.attribute(css("[aria-label^='Coil A2'] > .turns"), "d") else ""
  expect lines.starts_with("M49.785 95.555h14.440M49.785 96.665h14.440")
  expect lines.split('M').list().size == 1 + 12
}
