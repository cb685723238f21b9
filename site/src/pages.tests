// Helpers for the tests that open the page.
import json
import test_tabs { BrowserTab, css, open_blank_tab }
import ./rules/plan { Plan }

pub fn open_with(plan: Plan) -> BrowserTab {
  tab = open_blank_tab()
  tab.store(:local, "plan", json.encode(plan))
  tab.visit("/")
  tab
}

pub fn open_text(tab: BrowserTab, text: Str) {
  tab.add_file("plan.json", "application/json", text.bytes)
  tab.type(css("input[type=file]"), "plan.json")
}

// Opens an item of the Examples menu.
pub fn choose(tab: BrowserTab, title: Str) {
  tab.click("Examples")
  tab.click(title)
}

// The plan on the bench, as Save writes it.
pub fn saved_plan(tab: BrowserTab) -> Plan {
  tab.click("Save")
  file = tab.downloads().last() else panic("nothing was saved")
  json.try_decode<Plan>(file.body.utf8_lossy()) else panic("the file is damaged")
}

pub fn outcome(tab: BrowserTab) -> Text { tab.texts(css(".outcome")).join("") }

// The titles of the checks that fail.
pub fn unmet(tab: BrowserTab) -> List<Text> {
  tab.texts(css(".finding.unmet h2")).map(title => title.replace(" fails", ""))
}

// A check's figure and then its detail.
pub fn finding(tab: BrowserTab, title: Str) -> List<Text> {
  at = tab.texts(css(".finding h2")).find_where(it => it.starts_with(title)) else return []
  [tab.texts(css(".finding b"))[at], tab.texts(css(".finding p"))[at]]
}

pub fn enter(tab: BrowserTab, label: Str, text: Str) {
  tab.type(label, text)
  tab.press_in(label, "enter")
}

pub fn add_spool(tab: BrowserTab, gauge: Str, meters: Str) {
  tab.click(css("[role=tab]", text: "Wire"))
  tab.click("Add a spool")
  tab.type("Gauge", gauge)
  enter(tab, "Length left", meters)
}

pub fn notices(tab: BrowserTab) -> Text { tab.texts(css(".toast")).join(" ") }

// The points of an SVG path that's made of straight lines.
pub fn points_of(path: Str) -> List<(F64, F64)> {
  numbers = path
    .replace("M", " ")
    .replace("L", " ")
    .replace("Z", " ")
    .words()
    .list()
    .map(word => word.to_float() else panic("{word} isn't a number"))
  numbers.chunks(2).map(pair => (pair[0], pair[1]))
}

pub fn number(tab: BrowserTab, target: Str, name: Str) -> F64 {
  tab.attribute(target, name)?.to_float() else panic("{name} isn't a number")
}
