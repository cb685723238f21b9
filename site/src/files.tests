import test_tabs { BrowserTab, open_tab, role }
import ./pages { choose, enter, finding, notices, open_text, open_with, outcome, saved_plan }
import ./rules/experiment { Millitesla }

with test_tabs

test "the later examples pass, and opening one can be undone" {
  tab = open_tab("/")
  enter(tab, "Position", "60")
  choose(tab, each(Example.cryostat, Example.flow_tube).title)
  expect outcome(tab) == "Passes"
  tab.click("Undo")
  expect tab.value("Position") == "60"
}

test "a saved file opens again as it was" {
  tab = open_tab("/")
  enter(tab, "Position", "51")
  tab.click("Save")
  choose(tab, Example.empty.title)
  expect finding(tab, "Evenness")[0] == "No field"
  open_text(tab, tab.downloads()[0].body.utf8_lossy())
  expect tab.value("Position") == "51" and outcome(tab) == "Passes"
}

test "a file that's damaged, or whose turns don't fit, is refused" {
  tab = open_tab("/")
  good = json.encode(examples.vapor_cell())
  open_text(tab, each("", "[1, 2]", good.replace("168", "169"), good.replace("95.0", "-95.0")))
  expect notices(tab).contains("plan.json isn't a plan that this page can open.")
  expect tab.is_disabled("Undo")
}

test "a damaged plan in storage gives way to the first example, with a notice" {
  tab = open_tab("/")
  expect notices(tab) == ""
  tab.store(
    :local,
    "plan",
    each("\{", "", json.encode(examples.vapor_cell()).replace("168", "169")),
  )
  tab.reload()
  expect saved_plan(tab) == examples.vapor_cell()
  expect notices(tab).starts_with("The plan kept in this browser couldn't be read.")

  enter(tab, "Position", "51")
  tab.reload()
  expect notices(tab) == ""
}

const previous = "Your previous plan"

fn menu(tab: BrowserTab) -> List<Text> {
  tab.click("Examples")
  items = tab.texts(role(:menuitem))
  tab.press("escape")
  items
}

fn at_field(example: Example, field: Millitesla) -> Plan {
  var plan = example.plan()
  plan.experiment.field = field
  plan
}

test "the plan that an example or a file replaces can be brought back after a reload" {
  set_time_limit(120s)
  tab = open_tab("/")
  expect menu(tab) == Example.all.map(it => Text(it.title))
  tab.click("Sample")
  enter(tab, "Field", "3")
  choose(tab, Example.cryostat.title)
  choose(tab, Example.flow_tube.title)
  tab.reload()
  expect menu(tab).has(previous)
  choose(tab, previous)
  expect saved_plan(tab) == at_field(:vapor_cell, 3)

  open_text(tab, json.encode(at_field(:cryostat, 4)))
  tab.reload()
  choose(tab, previous)
  expect saved_plan(tab) == at_field(:vapor_cell, 3)
  choose(tab, previous)
  expect saved_plan(tab) == at_field(:cryostat, 4)
  tab.click("Undo")
  expect saved_plan(tab) == at_field(:vapor_cell, 3)
}

test "her plan isn't replaced while there's no room to keep it" {
  (older, hers) = (at_field(:empty, 3), at_field(:empty, 4))
  tab = open_with(older)
  open_text(tab, json.encode(hers))
  tab.set_storage_full(true)
  for _ in 0..2 {
    choose(tab, Example.empty.title)
    expect saved_plan(tab) == hers and notices(tab).contains("has no room to keep your plan")
  }

  tab.set_storage_full(false)
  choose(tab, previous)
  expect saved_plan(tab) == older
  tab.reload()
  choose(tab, previous)
  expect saved_plan(tab) == hers
}

test "examples still open in a browser that stores nothing" {
  tab = open_tab("/")
  tab.set_storage_full(true)
  enter(tab, "Position", "51")
  choose(tab, Example.empty.title)
  expect saved_plan(tab) == Example.empty.plan()
  choose(tab, previous)
  expect tab.value("Position") == "51"
}

// A file may hold an example as it is, or one that has been changed.
type Step =
  | edit_it
  | example(Example)
  | file(Example, is_changed: Bool)
  | go_back
  | undo
  | reload
  | swap_tabs

type Steps = List<Step> where it.size <= 6

test "whatever she does in either of two tabs, the last plan of hers to be replaced is kept" (
  steps: Steps,
) {
  set_time_limit(120s)
  var on_bench = at_field(:empty, 3), kept: Plan? = none
  var tab = open_with(on_bench), other: BrowserTab? = none
  for index, step in steps {
    before = copy on_bench
    match step {
      :edit_it => {
        tab.click("Sample")
        enter(tab, "Field", "{10 + index}")
        on_bench.experiment.field = Millitesla(10 + index)
      }
      :example(example) => {
        choose(tab, example.title)
        on_bench = example.plan()
      }
      :file(example, is_changed) => {
        on_bench = if is_changed { at_field(example, 3) } else { example.plan() }
        open_text(tab, json.encode(on_bench))
      }
      :go_back => if kept is some(plan) {
        choose(tab, previous)
        on_bench = copy plan
      }
      :undo => if tab.is_enabled("Undo") {
        tab.click("Undo")
        on_bench = saved_plan(tab)
      }
      :reload => tab.reload()
      :swap_tabs => (tab, other) = (other else open_tab("/"), tab)
    }

    is_hers = Example.all.all(example => example.plan() != before)
    if step is :example(_) | :file(_, _) | :go_back and is_hers and on_bench != before {
      kept = before
    }

    expect saved_plan(tab) == on_bench and menu(tab).has(previous) == (kept is not none)
  }

  tab.reload()
  if kept is some(plan) {
    choose(tab, previous)
    expect saved_plan(tab) == plan
  }
}
