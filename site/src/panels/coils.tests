import test_tabs { BrowserTab, css, open_tab }
import ../pages { enter, finding, notices, outcome }

with test_tabs

fn summaries(tab: BrowserTab) -> List<Text> { tab.texts(css(".cards > li > button small")) }

test "typing a better position makes the vapor cell pass, and that's still so after a reload" {
  tab = open_tab("/")
  enter(tab, "Position", "51")
  expect outcome(tab) == "Passes"
  tab.reload()
  expect outcome(tab) == "Passes" and summaries(tab) == ["168 turns at ±51.0 mm"]
}

test "turns that don't fit, or aren't whole, are turned down" {
  tab = open_tab("/")
  for text in ["169", "0", "-3", "12.5", "many", ""] {
    enter(tab, "Turns", text)
    expect tab.value("Turns") == "168" and tab.is_disabled("Undo")
  }

  expect notices(tab).contains("This channel holds from 1 to 168 turns.")
}

test "a length outside its limits is turned down" {
  tab = open_tab("/")
  enter(tab, "Inner radius", "0")
  expect tab.value("Inner radius") == "95" and tab.is_disabled("Undo")
  expect notices(tab).contains("Inner radius has to be from 0.1 to 2000.")
}

test "a length is rounded to a tenth of a millimeter" {
  tab = open_tab("/")
  enter(tab, "Position", " 50.26 ")
  expect tab.value("Position") == "50.3"
  enter(tab, "Position", ".5")
  expect tab.value("Position") == "0.5"
}

test "a smaller channel or a thicker wire keeps the turns that fit, and says so" {
  tab = open_tab("/")
  enter(tab, "Channel width", "11.1")
  expect tab.value("Turns") == "120"
  expect notices(tab).contains("There's only room for 120 of the 168 turns now.")
  tab.type(css("select[aria-label=Wire]"), "AWG 14")
  expect tab.value("Turns") == "48"
  enter(tab, "Channel depth", "1.7")
  expect tab.value("Channel depth") == "14"
  expect notices(tab).contains("Not even one turn of AWG 14 would fit.")
  enter(tab, "Channel depth", "18")
  expect tab.value("Turns") == "48"
  tab.click("Fill channel")
  expect tab.value("Turns") == "60" and tab.is_disabled("Fill channel")
}

test "a split pair can be wired against itself, which leaves no field" {
  tab = open_tab("/")
  tab.click("Split pair")
  expect summaries(tab) == ["168 turns at -57.0 mm", "168 turns at 57.0 mm"]
  tab.click("Coil B")
  tab.click("Reverse the current")
  expect tab.texts(css(".coil-name")) == ["A", "B ↺"]
  expect finding(tab, "Evenness")[0] == "No field" and outcome(tab) == "Doesn't pass"
}

test "coils can be removed down to none, and added up to the limit" {
  tab = open_tab("/")
  tab.click("Remove")
  expect tab.is_visible("There are no coils on the bench yet.")
  for _ in 0..8 { tab.click("Add a single coil") }

  expect tab.is_disabled("Add a pair") and finding(tab, "Clearance")[0] == "Clear"
  expect tab.texts(css(".cards > .open b")) == ["Coil H"]
}

test "a double click on Remove takes away one coil, and not the next as well" {
  tab = open_tab("/")
  tab.click("Split pair")
  tab.double_click("Remove")
  expect summaries(tab) == ["168 turns at 57.0 mm"]
}

test "changes can be undone and redone, by button or by key" {
  tab = open_tab("/")
  enter(tab, "Position", "51")
  tab.click("Add a pair")
  tab.click("Undo")
  expect summaries(tab) == ["168 turns at ±51.0 mm"] and tab.value("Position") == "51"
  tab.press("ctrl+z")
  expect tab.value("Position") == "57" and tab.is_disabled("Undo")
  tab.press("ctrl+shift+z")
  expect outcome(tab) == "Passes"
}

test "Undo can't erase what another tab has done" {
  (first, second) = (open_tab("/"), open_tab("/"))
  enter(first, "Position", "51")
  enter(second, "Turns", "100")
  expect summaries(first) == ["100 turns at ±51.0 mm"] and first.is_disabled("Undo")
}
