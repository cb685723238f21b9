import csv
import test_tabs { BrowserTab, css, open_tab }
import ../pages { enter }

with test_tabs

fn row(tab: BrowserTab, index: Int) -> Text {
  tab.texts(css(".build-sheet tbody td")).chunks(11).list()[index].join(" | ")
}

// Each coil has 168 turns at a mean radius of 101.66 mm, which is 107.31 m.
test "the sheet gives each coil from left to right, their total and the current" {
  tab = open_tab("/")
  each_coil = "95.0 | 16.0 × 14.0 | AWG 18 | 168 | 12 × 14 | 107.4 | 2.25 | 4.73 | 786"
  expect row(tab, 0) == "A1 | -57.0 | {each_coil}" and row(tab, 1) == "A2 | 57.0 | {each_coil}"
  expect row(tab, 2) == "Total |  |  |  |  | 336 |  | 214.8 | 4.49 | 9.46 | 1571"
  expect tab.texts(css(".setting")) == [
    "Wire the coils in series, and set the supply to 1.451 A for 2 mT at the center. "
      + "Spacing errors could change that current by 0.633%, so trim it once they're mounted. "
      + "This layout doesn't pass yet.",
  ]
}

test "a reversed coil and a part layer are spelled out, in the table and in the download" {
  tab = open_tab("/")
  tab.click("Add a single coil")
  enter(tab, "Position", "-100")
  enter(tab, "Turns", "17")
  tab.click("Reverse the current")
  start = "B (reversed) | -100.0 | 95.0 | 16.0 × 14.0 | AWG 18 | 17 | 1 × 14 + 3 | 10.3 | 0.214 | "
  expect row(tab, 0).starts_with(start)

  tab.click("Download CSV")
  lines = csv.rows(tab.downloads()[0].body.utf8_lossy(), ',').map(cells => cells.join(" | "))
  expect lines.size == 5 and lines[0].ends_with("Heat (W) | Copper (g) | Current (A)")
  current = tab.texts(css(".setting b"))[0].replace(" A", "")
  expect lines[1] == "{row(tab, 0)} | {current}"
}

test "turns that don't fill one layer are listed as they are" {
  tab = open_tab("/")
  enter(tab, "Turns", "5")
  expect row(tab, 0).contains("| 5 | 1 × 5 |")
}

test "with no coils there's nothing to download" {
  tab = open_tab("/")
  tab.click("Remove")
  expect tab.is_visible("There are no coils to wind yet.") and tab.is_disabled("Download CSV")
}

test "with no spacing error there's nothing to trim" {
  tab = open_tab("/")
  enter(tab, "Spacing error", "0")
  expect not tab.texts(css(".setting"))[0].contains("trim")
}

test "reversing a pair reverses both of its coils, and changes no figure" {
  tab = open_tab("/")
  before = tab.texts(css(".verdict"))
  tab.click("Reverse the current")
  expect row(tab, 0).starts_with("A1 (reversed)") and row(tab, 1).starts_with("A2 (reversed)")
  expect tab.texts(css(".verdict")) == before
}
