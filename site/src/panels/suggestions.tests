import test_tabs { BrowserTab, css, open_tab, wait }
import ../examples
import ../pages { add_spool, enter, finding, notices, open_with, outcome, saved_plan, unmet }
import ../rules/coil { CoilSet }
import ../rules/fixtures { coil_at, vapor_cell_at, water_cooled_pair }
import ../rules/lengths { mm }
import ../rules/model { demand_as_built }
import ../rules/plan { Plan }
import ../suggest/benches { long_cell, mounted_cell, wide_chamber }

with test_tabs

fn suggest(tab: BrowserTab) {
  tab.click("Suggest coils")
  wait(1s)
}

fn status(tab: BrowserTab) -> Text { tab.texts(css(".suggestions [role=status]")).join("") }

test "each suggestion does on the bench what its card said, and can be undone" {
  set_time_limit(300s)
  tab = open_tab("/")
  for title in ["Your coils, respaced", "Helmholtz pair", "Four coils", "Four coils, two sizes"] {
    suggest(tab)
    expect tab.texts(css(".suggestions .badge")) == ["Passes", "Passes", "Passes", "Passes"]
    lines = card(tab, title, "dd")
    tab.click("Use {title}")
    expect outcome(tab) == "Passes" and tab.count(css(".suggestions")) == 0
    expect finding(tab, "Evenness")[0] == "{lines[0]} at worst"
    expect finding(tab, "Supply")[0] == lines[1] and finding(tab, "Heat")[0] == lines[2]
    if title == "Your coils, respaced" {
      expect lines[3..] == ["218 mm", "120 mm", "216.8 m of AWG 18"]
    }

    tab.click("Undo")
    expect tab.value("Position") == "57"
  }
}

test "with a background, each card gives what the bench then does, and the background stays" {
  set_time_limit(300s)
  tab = open_tab("/")
  tab.click("Sample")
  enter(tab, "Background", "0.05")
  suggest(tab)
  expect card(tab, "Helmholtz pair", ".badge") == ["Passes"]
  offered = titles(tab)
  tab.press("escape")
  for title in offered {
    suggest(tab)
    lines = card(tab, title, "dd")
    tab.click("Use {title}")
    expect finding(tab, "Evenness")[0] == "{lines[0]} at worst"
    expect finding(tab, "Supply")[0] == lines[1] and finding(tab, "Heat")[0] == lines[2]
    expect saved_plan(tab).experiment.background == 0.05
    tab.click("Undo")
  }
}

test "using a suggestion leaves the person's limits as they were, and meets them" {
  set_time_limit(120s)
  var plan = vapor_cell_at(42)
  plan.experiment.supply.watts = 9
  plan.experiment.hottest = 65
  tab = open_with(plan)
  suggest(tab)
  tab.click(each("Use Your coils, respaced", "Use Four coils"))
  saved = saved_plan(tab)
  expect saved.experiment == plan.experiment and saved.sets != plan.sets
  expect unmet(tab).all(title => title == "Evenness")
}

test "a strong field gets a layout that passes, and none that's too hot inside" {
  set_time_limit(300s)
  tab = open_with(water_cooled_pair())
  suggest(tab)
  expect tab.texts(css(".suggestions .badge")).has("Passes")
  count = tab.count(css(".suggestions li"))
  tab.press("escape")
  for place in 1..=count {
    suggest(tab)
    tab.click(css(".suggestions li:nth-child({place}) button"))
    celsius = finding(tab, "Heat")[1].words().list()[3].to_int() else panic("it would burn")
    expect celsius <= 80 and unmet(tab).all(title => title == "Evenness")
    tab.click("Undo")
  }
}

// The best spacing needs a little over 1.375 A.
test "a limit with a digit too many is never taken for a higher one" {
  set_time_limit(120s)
  tab = open_tab("/")
  tab.click("Power")
  enter(tab, "Current limit", "1.37")
  enter(tab, "Current limit", "1.375")
  expect notices(tab).contains("Current limit takes up to 2 decimal places")
  suggest(tab)
  tab.click("Use Your coils, respaced")
  saved = saved_plan(tab)
  expect demand_as_built(saved.coils(), saved.experiment, [-0.5, 0.5], 60).amps <= 1.375
}

test "a near miss is called one, and fails only on evenness" {
  set_time_limit(120s)
  var plan = examples.vapor_cell()
  plan.experiment.tolerance = 0.01
  tab = open_with(plan)
  suggest(tab)
  expect status(tab).starts_with("These can be built, but none is even enough.")
  expect status(tab).ends_with("a looser tolerance.")
  expect tab.texts(css(".suggestions .badge")).all(badge => badge == "Not even enough")
  tab.click("Use Four coils")
  expect unmet(tab) == ["Evenness"]
}

test "offers are withdrawn when another tab makes them impossible" {
  set_time_limit(120s)
  (first, second) = (open_tab("/"), open_tab("/"))
  suggest(first)
  expect first.count(css(".suggestions li")) == 4
  second.click("Sample")
  enter(second, "Field", "900")
  wait(1s)
  expect first.count(css(".suggestions li")) == 0
    and status(first).starts_with("No layout was found")
}

test "closing the dialog in the middle of a search changes nothing" {
  tab = open_tab("/")
  tab.click("Suggest coils")
  expect status(tab) == "Searching…"
  tab.press("escape")
  wait(1s)
  expect tab.count(css(".suggestions")) == 0 and tab.is_disabled("Undo")
}

fn card(tab: BrowserTab, title: Str, part: Str) -> List<Text> {
  tab.texts(css(".suggestions li:has([aria-label='Use {title}']) {part}"))
}

fn titles(tab: BrowserTab) -> List<Text> {
  tab.texts(css(".suggestions h3"))
    .map(it => it.replace("Passes", "").replace("Not even enough", "").trim())
}

test "with one spool, a Helmholtz pair passes, and every new design keeps to that spool" {
  set_time_limit(120s)
  (gauge, meters) = each(("AWG 18", 100), ("AWG 22", 250))
  tab = open_tab("/")
  add_spool(tab, gauge, "{meters}")
  spools = saved_plan(tab).experiment.spools
  suggest(tab)
  expect card(tab, "Helmholtz pair", ".badge") == ["Passes"]
  expect card(tab, "Your coils, respaced", "dd")[5..] == ["216.8 m of AWG 18"]
  for title in titles(tab)[1..] {
    [need] = card(tab, title, "dd")[5..] else panic("{title} uses two gauges")
    expect need.ends_with(" m of {gauge}") and figure(need) <= F64(meters)
  }

  need = card(tab, "Helmholtz pair", "dd")[5]
  tab.click("Use Helmholtz pair")
  expect tab.texts(css(".needs li")) == ["{need}, and you have enough"]
  expect outcome(tab) == "Passes" and saved_plan(tab).experiment.spools == spools
}

test "offers are withdrawn when another tab changes the spools" {
  set_time_limit(120s)
  (first, second) = (open_tab("/"), open_tab("/"))
  suggest(first)
  expect titles(first).has("Helmholtz pair")
  add_spool(second, "AWG 18", "1")
  wait(1s)
  expect titles(first) == ["Your coils, respaced"]
}

fn not_found(tab: BrowserTab) -> Text { tab.texts(css(".not-found")).join("") }

test "the vapor cell gets its four cards, and the designs that gave nothing are named" {
  set_time_limit(120s)
  tab = open_tab("/")
  suggest(tab)
  expect titles(tab)
    == ["Your coils, respaced", "Helmholtz pair", "Four coils", "Four coils, two sizes"]
  expect tab.texts(css(".suggestions dd:first-of-type")) == ["0.338%", "0.475%", "0.486%", "0.430%"]
  expect not_found(tab) == "Nothing was found for: Three coils; Solenoid; Solenoid with end coils."
}

test "no solenoid is suggested under the post once the axis is raised" {
  set_time_limit(120s)
  tab = open_tab("/")
  tab.click("Sample")
  enter(tab, "Tolerance", "0.05")
  tab.click("Supports")
  enter(tab, "Axis height", "200")
  suggest(tab)
  expect not_found(tab).ends_with("Solenoid; Solenoid with end coils.")
  expect card(tab, "Helmholtz pair", ".badge") == ["Passes"]
}

test "cards that pass come before those that don't" {
  set_time_limit(120s)
  var plan = examples.vapor_cell()
  plan.experiment.tolerance = 0.1
  plan.experiment.spacing_error = 0.1
  tab = open_with(plan)
  suggest(tab)
  expect titles(tab)
    == ["Helmholtz pair", "Four coils", "Four coils, two sizes", "Your coils, respaced"]
  expect tab.texts(css(".suggestions .badge")).find("Not even enough") == 3
}

test "with too little wire for any design, each is named, and more wire is advised" {
  set_time_limit(120s)
  advice = " Other wire, or more of it, may help."
  all_named =
    "Nothing was found for: Helmholtz pair; Three coils; Four coils; Four coils, two sizes; "
      + "Fitted pair; Solenoid; Solenoid with end coils."
  tab = open_tab("/")
  add_spool(tab, "AWG 18", "1")
  suggest(tab)
  expect titles(tab) == ["Your coils, respaced"] and not_found(tab) == all_named
  expect not status(tab).contains(advice)

  tab.press("escape")
  tab.click("Sample")
  enter(tab, "Tolerance", "0.1")
  suggest(tab)
  expect status(tab).ends_with("a looser tolerance.{advice}")

  tab.press("escape")
  tab.click("Coils")
  tab.click("Remove")
  suggest(tab)
  expect titles(tab) == [] and not_found(tab) == all_named
  expect status(tab).ends_with("or more room.{advice}")
}

fn figure(line: Str) -> F64 {
  line.cut(' ').0.to_float() else panic("{line} has no number")
}

test "a long cell gets a solenoid that's short and cool, ahead of the misses" {
  set_time_limit(120s)
  tab = open_with(Plan { experiment: long_cell(), sets: [] })
  suggest(tab)
  expect titles(tab) == [
    "Fitted pair",
    "Solenoid",
    "Solenoid with end coils",
    "Helmholtz pair",
    "Three coils",
    "Four coils",
    "Four coils, two sizes",
  ]
  expect tab.texts(css(".suggestions .badge")).find("Not even enough") == 3
  expect tab.count(css(".not-found")) == 0

  lines = card(tab, "Solenoid", "dd")
  expect figure(lines[2]) <= 15.0 and figure(lines[4]) <= 400.0
  tab.click("Use Solenoid")
  expect outcome(tab) == "Passes" and tab.texts(css(".needs li")) == lines[5..]
}

test "between two mounts, a solenoid is a near miss, and end coils make it pass" {
  set_time_limit(120s)
  tab = open_with(Plan { experiment: mounted_cell(), sets: [] })
  suggest(tab)
  expect card(tab, "Solenoid", ".badge") == ["Not even enough"]
  tab.click("Use Solenoid with end coils")
  expect outcome(tab) == "Passes" and tab.count(css(".coil")) == 3
}

test "beside a wide chamber, where no classic design fits, a fitted pair passes" {
  set_time_limit(120s)
  tab = open_with(Plan { experiment: wide_chamber(), sets: [] })
  suggest(tab)
  expect not_found(tab)
    == "Nothing was found for: Helmholtz pair; Three coils; Four coils; Four coils, two sizes."
  tab.click("Use Fitted pair")
  expect outcome(tab) == "Passes"
}

test "a card gives the need of each gauge, thickest first, and the length over all its channels" {
  set_time_limit(120s)
  var plan = examples.vapor_cell()
  plan.sets.insert(0, CoilSet {
    coil: coil_at(100, 50, turns: 10, width: 6, depth: 1, wire: :awg24),
    is_pair: false,
  })

  tab = open_with(plan)
  suggest(tab)
  lines = card(tab, "Your coils, respaced", "dd")
  expect lines[5..] == ["216.8 m of AWG 18", "4.2 m of AWG 24"]

  tab.click("Use Your coils, respaced")
  [small, pair] =
    saved_plan(tab).sets.map(set => mm(set.coil.position).abs()) else panic("two sets")
  expect figure(lines[4]).is_near(max(small + 3.0, pair + 8.0) + pair + 8.0, 0.5)
}

test "a split pair that's lopsided is respaced evenly about the sample" {
  set_time_limit(120s)
  tab = open_tab("/")
  tab.click("Split pair")
  enter(tab, "Position", "-40")
  tab.click("Coil B")
  enter(tab, "Position", "70")
  suggest(tab)
  expect card(tab, "Your coils, respaced", ".badge") == ["Passes"]
  expect card(tab, "Your coils, respaced", "dd")[0] == "0.338%"
  tab.click("Use Your coils, respaced")
  expect saved_plan(tab).sets.map(set => set.coil.position) == [-52.2, 52.2]
}
