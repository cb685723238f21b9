import test_tabs { BrowserTab, css, open_tab }
import ./pages { enter, finding, notices, outcome }

with test_tabs

fn choose(tab: BrowserTab, example: Example) {
  tab.click("Examples")
  tab.click(example.title)
}

fn open_text(tab: BrowserTab, text: Str) {
  tab.add_file("plan.json", "application/json", text.bytes)
  tab.type(css("input[type=file]"), "plan.json")
}

test "the later examples pass, and opening one can be undone" {
  tab = open_tab("/")
  enter(tab, "Position", "60")
  choose(tab, each(Example.cryostat, Example.flow_tube))
  expect outcome(tab) == "Passes"
  tab.click("Undo")
  expect tab.value("Position") == "60"
}

test "a saved file opens again as it was" {
  tab = open_tab("/")
  enter(tab, "Position", "51")
  tab.click("Save")
  choose(tab, :empty)
  expect finding(tab, "Evenness")[0] == "No field"
  open_text(tab, tab.downloads()[0].body.utf8_lossy())
  expect tab.value("Position") == "51" and outcome(tab) == "Passes"
}

test "a file that's damaged, or whose turns don't fit, is refused" {
  tab = open_tab("/")
  good = json.encode(examples.vapor_cell())
  open_text(tab, each("", "[1, 2]", good.replace("168", "169"), good.replace("95.0", "-95.0")))
  expect notices(tab).contains("plan.json isn't a plan that this page can open.")
  expect tab.is_disabled("Undo")
}

test "a damaged plan in storage gives way to the first example" {
  tab = open_tab("/")
  tab.store(:local, "plan", "\{")
  tab.reload()
  expect tab.value("Position") == "57"
}
