import json
import test_tabs { BrowserTab, css, open_blank_tab, open_tab }
import ../examples { Example }
import ../pages {
  choose, enter, finding, notices, open_text, open_with, outcome, saved_plan, unmet,
}
import ../rules/fixtures { vapor_cell_at }

with test_tabs

const too_strong = "The background has to be weaker than the field."

// It's typed into a layout that passes without one.
fn open_and_enter(background: Str) -> BrowserTab {
  tab = open_with(vapor_cell_at(52))
  tab.click("Sample")
  enter(tab, "Background", background)
  tab
}

test "the current, voltage and heat are for the difference that the coils make" {
  (background, supply, heat) = each(
    ("0", "1.365 A at 6.13 V", "8.37 W"),
    ("0.05", "1.331 A at 5.98 V", "7.96 W"),
    ("-0.05", "1.399 A at 6.29 V", "8.80 W"),
  )

  tab = open_and_enter(background)
  expect finding(tab, "Supply")[0] == supply and finding(tab, "Heat")[0] == heat
  expect outcome(tab) == "Passes"
}

test "a background of a quarter of the field leaves three quarters of the current" {
  tab = open_and_enter(background: "0.5")
  expect finding(tab, "Supply")[0].starts_with("1.024 A") and tab.is_visible("That's 5 gauss")
}

// The coils' own field is 0.341% out at worst, and they have to make 1.5 times the paper's.
test "a background against the coils can leave them too uneven" {
  tab = open_and_enter(background: "0")
  tab.click("Power")
  tab.type("Cooling", "Fan")
  tab.click("Sample")
  expect finding(tab, "Evenness")[0] == "0.341% at worst"
  enter(tab, "Background", "-1")
  expect finding(tab, "Evenness")[0] == "0.512% at worst" and unmet(tab) == ["Evenness"]
}

test "a background that isn't weaker than the field is turned down, and so is a bad entry" {
  (entry, notice) = each(
    ("2", too_strong),
    ("-2", too_strong),
    ("5000", too_strong),
    ("0.00005", "Background takes up to 4 decimal places"),
    ("north", "Background has to be a number"),
    ("", "Background has to be a number"),
    ("-1e30", "Background has to be a number that's weaker than the field."),
  )

  tab = open_and_enter(background: "0.05")
  enter(tab, "Background", entry)
  expect notices(tab).starts_with(notice) and tab.value("Background") == "0.05"
  tab.click("Undo")
  expect tab.value("Background") == "0"
}

test "a background that's only just weaker is taken" {
  entry = each("1.9999", "-1.9999")
  tab = open_and_enter(background: entry)
  expect notices(tab) == "" and "{saved_plan(tab).experiment.background}" == entry
}

test "a field that isn't stronger than the background is turned down" {
  tab = open_and_enter(background: each("-0.05", "0.05"))
  enter(tab, "Field", "0.05")
  expect notices(tab).starts_with(too_strong) and tab.value("Field") == "2"
  enter(tab, "Field", "0.0501")
  experiment = saved_plan(tab).experiment
  expect experiment.field == 0.0501 and experiment.background.abs() == 0.05
}

test "an entry is held against what another tab has just entered" {
  (first, second) = (open_and_enter(background: "0"), open_tab("/"))
  second.click("Sample")
  first.type("Background", "1")
  enter(second, "Field", "0.5")
  first.press_in("Background", "enter")
  experiment = saved_plan(first).experiment
  expect notices(first).starts_with(too_strong)
  expect experiment.field == 0.5 and experiment.background == 0
}

test "a file whose background isn't weaker than its field is refused, and her plan stays" {
  tab = open_and_enter(background: "0.05")
  hers = saved_plan(tab)
  bad = each("2.0000", "-2.0000", "0.00005", "-922337203685477.5808")
  open_text(tab, json.encode(hers).replace(`"background":0.0500`, `"background":` + bad))
  expect notices(tab).contains("isn't a plan that this page can open.") and saved_plan(tab) == hers
}

fn background_and_amps(tab: BrowserTab) -> (Text, Text) {
  tab.click("Sample")
  (tab.value("Background"), tab.texts(css(".setting b"))[0])
}

test "the background is undone, kept, saved and opened with the plan" {
  set_time_limit(120s)
  tab = open_with(Example.cryostat.plan())
  expect background_and_amps(tab) == ("0", "2.280 A")
  enter(tab, "Background", "0.02")
  expect background_and_amps(tab) == ("0.02", "2.271 A")
  tab.click("Undo")
  expect background_and_amps(tab) == ("0", "2.280 A")
  tab.click("Redo")
  tab.reload()
  expect background_and_amps(tab) == ("0.02", "2.271 A")

  tab.click("Save")
  choose(tab, Example.cryostat.title)
  expect background_and_amps(tab) == ("0", "2.280 A")
  choose(tab, "Your previous plan")
  expect background_and_amps(tab) == ("0.02", "2.271 A")

  choose(tab, Example.cryostat.title)
  open_text(tab, tab.downloads()[0].body.utf8_lossy())
  expect background_and_amps(tab) == ("0.02", "2.271 A")
}

const from_before_backgrounds = """
  \{"experiment":\{"field":3.0000,"tolerance":0.5000,
  "sample":\{"shape":"cylinder","diameter":25.0,"length":50.0},"supports":[],"axis_height":120.0,
  "spacing_error":0.5,"former_wall":2.0,"supply":\{"amps":3.00,"volts":30.00,"watts":90.00},
  "cooling":"still_air","hottest":60,"spools":[]},"sets":[]}
  """

test "a plan from before there were backgrounds opens with 0, and so does each example" {
  tab = open_blank_tab()
  tab.store(:local, "plan", from_before_backgrounds)
  tab.visit("/")
  tab.click("Sample")
  expect tab.value("Field") == "3" and tab.value("Background") == "0"

  enter(tab, "Background", "0.05")
  open_text(tab, from_before_backgrounds)
  tab.click("Sample")
  expect tab.value("Field") == "3" and tab.value("Background") == "0"
  expect Example.all.all(example => example.plan().experiment.background == 0)
}
