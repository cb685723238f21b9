// The bar along the top of the page.
import icons { Icon }
import ./bench
import ./files { FileButtons }
import ./panels/suggestions { Suggestions }

pub view Toolbar() {
  var is_suggesting = false

  <header class="top">
    <img src="/icon.svg" alt="" width="30" height="30"/>
    <h1>"Magnet Coil Bench Planner"</h1>
    <button
      class="ghost icon"
      aria-label="Undo"
      data-tip="Undo"
      disabled={not bench.can_undo}
      on.click={bench.step_back()}
    >
      <Icon name={icons.undo_2}/>
    </button>
    <button
      class="ghost icon"
      aria-label="Redo"
      data-tip="Redo"
      disabled={not bench.can_redo}
      on.click={bench.step_forward()}
    >
      <Icon name={icons.redo_2}/>
    </button>
    <FileButtons/>
    <button class="primary" on.click={@is_suggesting = true}>
      <Icon name={icons.sparkles}/>
      "Suggest coils"
    </button>
  </header>
  if @is_suggesting { <Suggestions on.close={@is_suggesting = false}/> }
}
