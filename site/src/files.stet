// Opening an example or a file, and saving the plan as one.
import browser
import icons { Icon }
import json
import uploads
import widgets/menus
import widgets/toasts
import ./bench
import ./drawing/viewport
import ./examples { Example }
import ./rules/plan { Plan }

// It stays until it's dismissed, since she might take the example for her own plan.
task report_unreadable_plan {
  run while bench.is_unreadable

  toasts.show("The plan kept in this browser couldn't be read.", kind: :warning, duration: 0s)
}

pub view FileButtons() {
  <menus.Menu class="ghost">
    view label() {
      "Examples"
      <Icon name={icons.chevron_down}/>
    }
    for example in Example.all {
      <menus.MenuItem on.click={open(example.plan())}>{example.title}</menus.MenuItem>
    }
    if bench.previous_plan is some(plan) {
      <menus.MenuItem on.click={open(plan)}>"Your previous plan"</menus.MenuItem>
    }
  </menus.Menu>
  <uploads.FileButton
    class="ghost"
    accept=".json"
    multiple={false}
    on.files={for file in value { open_file(file) }}
  >
    "Open"
  </uploads.FileButton>
  <button class="ghost" on.click={save()}>"Save"</button>
}

fn open(take plan: Plan) {
  is_different = plan != bench.saved_plan
  if not bench.open(plan) {
    toasts.show("This browser has no room to keep your plan, so it wasn't replaced.", kind: :error)
    return
  }

  if is_different { toasts.show("Undo will bring back the plan that you had.") }
  viewport.fit()
}

action open_file(file: File) {
  queue if running

  text = await Files.read_text(file) else ""
  if json.try_decode<Plan>(text) is some(plan) {
    open(plan)
  } else {
    toasts.show("{Files.name(file)} isn't a plan that this page can open.", kind: :error)
  }
}

fn save() {
  Files.download(File([json.encode(bench.saved_plan)], "coil-plan.json"))
}
