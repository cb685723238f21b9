import csv
import test_tabs { BrowserTab, css, open_tab }
import ../examples { Example }
import ../pages { add_spool, enter, finding, open_with, outcome }
import ../rules/coil { CoilSet }
import ../rules/fixtures { coil_at, vapor_cell_at }

with test_tabs

fn row(tab: BrowserTab, index: Int) -> Text {
  tab.texts(css(".build-sheet tbody td")).chunks(11).list()[index].join(" | ")
}

// Each coil has 168 turns at a mean radius of 101.66 mm, which is 107.31 m.
test "the sheet gives each coil from left to right, their total and the current" {
  tab = open_tab("/")
  each_coil = "95.0 | 16.0 × 14.0 | AWG 18 | 168 | 12 × 14 | 107.4 | 2.25 | 4.73 | 786"
  expect row(tab, 0) == "A1 | -57.0 | {each_coil}" and row(tab, 1) == "A2 | 57.0 | {each_coil}"
  expect row(tab, 2) == "Total |  |  |  |  | 336 |  | 214.8 | 4.49 | 9.46 | 1571"
  expect tab.texts(css(".setting")) == [
    "Wire the coils in series, and set the supply to 1.451 A for 2 mT at the center. "
      + "Spacing errors could change that current by 0.633%, so trim it once they're mounted. "
      + "This layout doesn't pass yet.",
  ]
}

test "the README's example goes from a first visit to a build sheet that passes" {
  tab = open_tab("/")
  expect outcome(tab) == "Doesn't pass" and tab.texts(css(".share b")) == ["61%"]
  enter(tab, "Position", "52")
  expect outcome(tab) == "Passes" and tab.texts(css(".share b")) == ["100%"]
  expect ["Evenness", "Supply", "Heat"].map(title => finding(tab, title)[0])
    == ["0.341% at worst", "1.365 A at 6.13 V", "8.37 W"]

  each_coil = "95.0 | 16.0 × 14.0 | AWG 18 | 168 | 12 × 14 | 107.4 | 2.25 | 4.19 | 786"
  expect row(tab, 0) == "A1 | -52.0 | {each_coil}" and row(tab, 1) == "A2 | 52.0 | {each_coil}"
}

test "a reversed coil and a part layer are spelled out, in the table and in the download" {
  tab = open_tab("/")
  tab.click("Add a single coil")
  enter(tab, "Position", "-100")
  enter(tab, "Turns", "17")
  tab.click("Reverse the current")
  start = "B (reversed) | -100.0 | 95.0 | 16.0 × 14.0 | AWG 18 | 17 | 1 × 14 + 3 | 10.3 | 0.214 | "
  expect row(tab, 0).starts_with(start)

  tab.click("Download CSV")
  lines = csv.rows(tab.downloads()[0].body.utf8_lossy(), ',').map(cells => cells.join(" | "))
  expect lines.size == 5 and lines[0].ends_with("Heat (W) | Copper (g) | Current (A)")
  current = tab.texts(css(".setting b"))[0].replace(" A", "")
  expect lines[1] == "{row(tab, 0)} | {current}"
}

test "turns that don't fill one layer are listed as they are" {
  tab = open_tab("/")
  enter(tab, "Turns", "5")
  expect row(tab, 0).contains("| 5 | 1 × 5 |")
}

test "with no coils there's nothing to download" {
  tab = open_tab("/")
  tab.click("Remove")
  expect tab.is_visible("There are no coils to wind yet.") and tab.is_disabled("Download CSV")
  expect tab.count(css(".needs")) == 0
}

test "with no spacing error there's nothing to trim" {
  tab = open_tab("/")
  enter(tab, "Spacing error", "0")
  expect not tab.texts(css(".setting"))[0].contains("trim")
}

test "reversing a pair reverses both of its coils, and changes no figure" {
  tab = open_tab("/")
  before = tab.texts(css(".verdict"))
  tab.click("Reverse the current")
  expect row(tab, 0).starts_with("A1 (reversed)") and row(tab, 1).starts_with("A2 (reversed)")
  expect tab.texts(css(".verdict")) == before
}

fn needed(tab: BrowserTab) -> List<Text> { tab.texts(css(".needs li")) }

test "the sheet gives the need of each gauge, and how it compares with her spools" {
  var plan = Example.vapor_cell.plan()
  coil = coil_at(100, 50, turns: 10, width: 6, depth: 1, wire: :awg24)
  plan.sets.push(CoilSet { coil, is_pair: false })
  tab = open_with(plan)
  expect needed(tab) == ["216.8 m of AWG 18", "4.2 m of AWG 24"]

  add_spool(tab, "AWG 18", "216.8")
  expect needed(tab)
    == ["216.8 m of AWG 18, and you have enough", "4.2 m of AWG 24, and you're 4.2 m short"]
  enter(tab, "Length left", "216.7")
  expect needed(tab)[0] == "216.8 m of AWG 18, and you're 0.1 m short"
}

test "spools change neither the verdict nor the download" {
  tab = open_with(Example.cryostat.plan())
  verdict = tab.texts(css(".verdict"))
  tab.click("Download CSV")
  add_spool(tab, "AWG 32", "1")
  tab.click("Download CSV")
  expect outcome(tab) == "Passes" and tab.texts(css(".verdict")) == verdict
  expect tab.downloads()[1].body == tab.downloads()[0].body
}

fn setting(tab: BrowserTab) -> Text { tab.texts(css(".setting")).join("") }

test "the sheet and the download allow for a background, and the wire stays the same" {
  tab = open_with(vapor_cell_at(52, background: -0.05))
  expect setting(tab).starts_with(
    "Wire the coils in series, and set the supply to 1.399 A for 2 mT at the center. "
      + "That allows for a background of 0.05 mT against the coils' field. Spacing errors"
  )
  expect [0, 1].all(index => row(tab, index).ends_with("| 107.4 | 2.25 | 4.40 | 786"))
  expect needed(tab) == ["216.8 m of AWG 18"]

  tab.click("Download CSV")
  lines = csv.rows(tab.downloads()[0].body.utf8_lossy(), ',').map(cells => cells.join(" | "))
  expect lines[0].ends_with("Heat (W) | Copper (g) | Current (A)")
  expect lines[1..] == [0, 1, 2].map(index => "{row(tab, index)} | 1.399")
}

test "the sheet names the faintest background, and says nothing of one that's 0" {
  expect setting(open_with(vapor_cell_at(52, background: 0.0001)))
    .contains("a background of 0.0001 mT along")
  expect not setting(open_with(vapor_cell_at(52))).contains("background")
}

test "the printed sheet names the background" {
  tab = open_with(vapor_cell_at(52, background: -0.05))
  tab.set_printing(true)
  expect not tab.is_visible("Download CSV")
  expect tab.screen().contains("That allows for a background of 0.05 mT against the coils' field.")
}

test "a background goes by the coils' field, whichever way their current runs" {
  tab = open_with(vapor_cell_at(52, background: 0.05))
  tab.click("Reverse the current")
  expect row(tab, 0).starts_with("A1 (reversed)")
  expect setting(tab).contains(
    "1.331 A for 2 mT at the center. That allows for a background of 0.05 mT along the coils' field."
  )
}
