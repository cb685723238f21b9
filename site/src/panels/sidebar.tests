import test_tabs { BrowserTab, css, open_tab }
import ../examples
import ../pages { enter, finding, notices, open_with, outcome, saved_plan, unmet }
import ../rules/experiment { Experiment, Sample, Supply }

with test_tabs

test "twice the field takes twice the current and four times the heat" {
  tab = open_tab("/")
  tab.click("Sample")
  enter(tab, "Field", "4")
  expect tab.is_visible("That's 40 gauss") and tab.is_visible("That's 5000 ppm")
  expect finding(tab, "Supply")[0] == "2.903 A at 13.0 V" and finding(tab, "Heat")[0] == "37.9 W"
  expect unmet(tab) == ["Evenness", "Heat"]
}

test "the tolerance decides right at the worst point, which is 1.1734% off" {
  tab = open_tab("/")
  tab.click("Sample")
  enter(tab, "Tolerance", "1.173")
  expect outcome(tab) == "Doesn't pass" and tab.texts(css(".share b")) == ["99%"]
  enter(tab, "Tolerance", "1.174")
  expect outcome(tab) == "Passes"
  enter(tab, "Tolerance", "0")
  expect tab.value("Tolerance") == "1.174"
  expect notices(tab).contains("Tolerance has to be from 0.01 to 20.")
}

test "a smaller sample passes, whichever its shape" {
  tab = open_tab("/")
  tab.click("Sample")
  enter(tab, "Length", "20")
  expect outcome(tab) == "Passes"
  enter(tab, "Length", "50")
  expect tab.count(css("input[aria-label=Length]")) == 1
  tab.type("Shape", "Sphere")
  expect outcome(tab) == "Passes" and tab.count(css("input[aria-label=Length]")) == 0
  enter(tab, "Diameter", "60")
  expect outcome(tab) == "Doesn't pass"
}

test "with no spacing error, the worst case is the drawing itself" {
  tab = open_tab("/")
  enter(tab, "Spacing error", "0")
  expect finding(tab, "Evenness")[0] == "1.07% at worst"
}

test "each of the supply's limits is checked, and so is the cooling" {
  tab = open_tab("/")
  tab.click("Power")
  enter(tab, "Current limit", "1.46")
  expect finding(tab, "Supply")[1] == "Could need 1.47 of 1.46 A."
  enter(tab, "Voltage limit", "7.5")
  enter(tab, "Power limit", "11")
  expect finding(tab, "Supply")[1] == "Could need 1.47 of 1.46 A, 7.60 of 7.5 V, 11.1 of 11 W."
  enter(tab, "Hottest allowed", "30")
  expect unmet(tab).has("Heat")
  tab.type("Cooling", "Fan")
  expect finding(tab, "Heat")[1] == "Warms to about 26 °C inside, and the limit is 30 °C."
}

test "a new support blocks the coil that it reaches, until it's removed" {
  tab = open_tab("/")
  tab.click("Supports")
  tab.click("Add a support")
  enter(tab, "Name", "Cable")
  enter(tab, "Name", "  ")
  tab.type("Side of the axis", "Above")
  enter(tab, "Position", "40")
  enter(tab, "Length along axis", "14")
  enter(tab, "Gap from axis", "50")
  enter(tab, "Reach outward", "43")
  expect finding(tab, "Clearance")[0] == "Clear"
  enter(tab, "Reach outward", "43.1")
  expect finding(tab, "Clearance") == ["1 coil blocked", "A2 could hit “Cable”."]
  tab.click("Remove")
  expect finding(tab, "Clearance")[0] == "Clear" and tab.count(css(".support")) == 3
}

test "a double click on Remove takes away one support, and not the next as well" {
  tab = open_tab("/")
  tab.click("Supports")
  tab.double_click("Remove")
  expect saved_plan(tab).experiment.supports.map(it => it.name) == ["Polarizer", "Photodiode"]
}

test "a thicker former hits the post, and a lower axis puts the coils through the bench" {
  tab = open_tab("/")
  enter(tab, "Position", "30")
  enter(tab, "Former wall", "16")
  expect finding(tab, "Clearance")[1] == "A1 could hit “Post”. A2 could hit “Post”."
  tab.click("Supports")
  enter(tab, "Axis height", "108.9")
  expect finding(tab, "Clearance")[1] == "A1 could hit the bench. A2 could hit the bench."
}

test "the smallest and the largest entries reach the plan as they were typed" {
  set_time_limit(120s)
  usual = examples.vapor_cell().experiment
  wanted = each(
    Experiment {
      ..usual,
      field: 0.0001,
      tolerance: 0.01,
      sample: Sample { shape: :cylinder, diameter: 0.1, length: 0.2 },
      spacing_error: 0.1,
      former_wall: 0,
      supply: Supply { amps: 0.01, volts: 0.02, watts: 0.03 },
      hottest: 25,
    },
    Experiment {
      ..usual,
      field: 2000,
      tolerance: 20,
      sample: Sample { shape: :cylinder, diameter: 1999.9, length: 2000 },
      spacing_error: 20,
      former_wall: 19.9,
      supply: Supply { amps: 99_999.98, volts: 99_999.99, watts: 100_000 },
      hottest: 200,
    },
  )

  tab = open_tab("/")
  enter(tab, "Spacing error", "{wanted.spacing_error}")
  enter(tab, "Former wall", "{wanted.former_wall}")
  tab.click("Sample")
  enter(tab, "Field", "{wanted.field}")
  enter(tab, "Tolerance", "{wanted.tolerance}")
  enter(tab, "Diameter", "{wanted.sample.diameter}")
  enter(tab, "Length", "{wanted.sample.length}")
  tab.click("Power")
  enter(tab, "Current limit", "{wanted.supply.amps}")
  enter(tab, "Voltage limit", "{wanted.supply.volts}")
  enter(tab, "Power limit", "{wanted.supply.watts}")
  enter(tab, "Hottest allowed", "{wanted.hottest}")
  expect saved_plan(tab).experiment == wanted
}

// A coil's position and radius are left out. Those are the person's choice, and are built as shown.
table given_under(topic: Topic) -> List<Text> {
  :coils    => ["Channel width", "Channel depth", "Turns", "Spacing error", "Former wall"]
  :sample   => ["Field", "Tolerance", "Background", "Diameter", "Length"]
  :supports => ["Axis height", "Position", "Length along axis", "Gap from axis", "Reach outward"]
  :power    => ["Current limit", "Voltage limit", "Power limit", "Hottest allowed"]
  :wire     => ["Length left"]
}

test "every number that's given is kept exactly, or else turned down with a notice" {
  set_time_limit(300s)
  topic = each(Topic.all)
  tab = open_tab("/")
  tab.click(css("[role=tab]", text: topic.label))
  if topic == :wire { tab.click("Add a spool") }
  labels = given_under(topic)
  expect tab.count(css(".sidebar .input")) == labels.size + if topic == :coils { 2 } else { 0 }

  digits = each("4", "06", "005", "0004", "00006")
  for label in labels {
    before = tab.value(label)
    typed = if before.has('.') { before + digits } else { "{before}.{digits}" }
    enter(tab, label, typed)
    expect tab.value(label) == typed
      or (tab.value(label) == before and notices(tab).contains(label))
  }
}

fn open_cards(tab: BrowserTab) -> List<Text> {
  titles = tab.texts(css(".cards > .open > button b"))
  expect tab.texts(css(".cards > li > button[aria-expanded=true] b")) == titles
  expect tab.count(css(".cards .fields")) == titles.size
  titles
}

test "a coil's card stays open through a look at another tab, and another opens if it's removed" {
  tab = open_with(examples.Example.cryostat.plan())
  tab.click("Pair B")
  tab.click("Sample")
  tab.click("Coils")
  expect open_cards(tab) == ["Pair B"]
  tab.click("Remove")
  expect open_cards(tab) == ["Pair A"]
}

test "removing the last support leaves no card open, and the first is open on coming back" {
  tab = open_tab("/")
  tab.click("Supports")
  tab.click("Photodiode")
  tab.click("Remove")
  expect open_cards(tab) == []
  tab.click("Polarizer")
  expect open_cards(tab) == ["Polarizer"]
  tab.click("Coils")
  tab.click("Supports")
  expect open_cards(tab) == ["Post"]
}
