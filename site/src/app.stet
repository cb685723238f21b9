// A planner for the coils that put an experiment in an even magnetic field.
import widgets/shortcuts { Command }
import widgets/toasts
import widgets/tooltips
import ./bench
import ./drawing/charts { Charts }
import ./drawing/drawing { Drawing }
import ./panels/build_sheet { BuildSheet }
import ./panels/sidebar { Sidebar }
import ./panels/verdict { Verdict }
import ./toolbar { Toolbar }

type Shortcut = undo | redo | cancel_drag

const commands = [
  Command { id: Shortcut.undo, label: "Undo", keys: "mod+z" },
  Command { id: Shortcut.redo, label: "Redo", keys: "mod+shift+z" },
  Command { id: Shortcut.cancel_drag, label: "Put the coil back", keys: "escape" },
]

view Page() {
  var listener = shortcuts.Listener()

  fn press(key: KeyEvent) {
    match @listener.press(key, commands) {
      some(:undo) => bench.step_back()
      some(:redo) => bench.step_forward()
      some(:cancel_drag) => bench.cancel_drag()
      none => {}
    }
  }

  <div class="app" on.keydown={press(event)}>
    <Toolbar/>
    <main>
      <Verdict/>
      <Drawing/>
      <Sidebar/>
      if bench.review.running is some(running) { <Charts plan={bench.plan} probe={running.probe}/> }
      <BuildSheet/>
    </main>
    <toasts.ToastList/>
    <tooltips.Tooltips/>
  </div>
}
