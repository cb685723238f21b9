import json
import test_tabs { BrowserTab, css, open_blank_tab, open_tab }
import ../examples
import ../pages { add_spool, choose, enter, notices, open_text, saved_plan }

with test_tabs

fn listed(tab: BrowserTab) -> List<Text> {
  tab.click(css("[role=tab]", text: "Wire"))
  tab.texts(css(".sidebar .cards > li > button > *")).chunks(2).map(parts => parts.join(", "))
}

const both: List<Text> = ["AWG 18, 100.0 m left", "AWG 22, 50.5 m left"]

fn open_with_both() -> BrowserTab {
  tab = open_tab("/")
  expect listed(tab) == []
  add_spool(tab, "AWG 18", "100")
  add_spool(tab, "AWG 22", "50.5")
  tab
}

test "spools last through a reload, a saved file and a look at an example" {
  set_time_limit(120s)
  tab = open_with_both()
  tab.reload()
  expect listed(tab) == both
  expect saved_plan(tab).experiment.spools
    == [Spool { wire: :awg18, length: 100 }, Spool { wire: :awg22, length: 50.5 }]

  choose(tab, "Empty bench")
  expect listed(tab) == []
  choose(tab, "Your previous plan")
  expect listed(tab) == both

  choose(tab, "Empty bench")
  open_text(tab, tab.downloads()[0].body.utf8_lossy())
  expect listed(tab) == both
}

test "Undo brings back a spool that was removed" {
  tab = open_with_both()
  tab.click("Spool of AWG 18")
  tab.click("Remove")
  expect listed(tab) == both[1..]
  tab.click("Undo")
  expect listed(tab) == both
}

test "a length that's out of range or too fine is turned down, and so is a second spool of a gauge" {
  set_time_limit(120s)
  tab = open_with_both()
  for length in ["0", "100000.1", "12.34", "0.05", "lots"] {
    enter(tab, "Length left", length)
    expect tab.value("Length left") == "50.5"
  }

  expect notices(tab).contains("Length left has to be from 0.1 to 100000.")
  expect notices(tab).contains("Length left takes up to 1 decimal place")

  tab.type("Gauge", "AWG 18")
  expect notices(tab).contains("That gauge is already listed")
  expect tab.value("Gauge") == "awg22" and listed(tab) == both

  enter(tab, "Length left", "0.1")
  expect listed(tab)[1] == "AWG 22, 0.1 m left"
  enter(tab, "Length left", "100000")
  expect listed(tab)[1] == "AWG 22, 100000.0 m left"
}

test "a spool can be added for each of the twelve gauges, and no more" {
  set_time_limit(120s)
  tab = open_tab("/")
  tab.click("Remove")
  expect listed(tab) == []
  for _ in 0..12 { tab.click("Add a spool") }

  expect tab.is_disabled("Add a spool")
  expect saved_plan(tab).experiment.spools.map(spool => spool.wire) == Wire.all
}

test "a file whose spools break the rules is refused" {
  tab = open_with_both()
  good = json.encode(saved_plan(tab))
  open_text(tab, each(good.replace("awg22", "awg18"), good.replace("50.5", "12.34")))
  expect notices(tab).contains("isn't a plan that this page can open.") and listed(tab) == both
}

const from_before_spools = """
  \{"experiment":\{"field":2.0000,"tolerance":0.5000,
  "sample":\{"shape":"cylinder","diameter":25.0,"length":50.0},"supports":[],"axis_height":120.0,
  "spacing_error":0.5,"former_wall":2.0,"supply":\{"amps":3.00,"volts":30.00,"watts":90.00},
  "cooling":"still_air","hottest":60},"sets":[]}
  """

test "a plan from before there were spools opens with none, and so does each example" {
  tab = open_blank_tab()
  tab.store(:local, "plan", from_before_spools)
  tab.visit("/")
  expect saved_plan(tab).experiment.axis_height == 120 and listed(tab) == []

  add_spool(tab, "AWG 18", "100")
  open_text(tab, from_before_spools)
  expect saved_plan(tab).experiment.axis_height == 120 and listed(tab) == []
  expect examples.Example.all.all(example => example.plan().experiment.spools.is_empty())
}
