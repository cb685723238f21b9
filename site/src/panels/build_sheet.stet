// The table to take to the workshop.
import browser
import icons { Icon }
import extra/data_table
import ../bench
import ../figures { entered, percent_up, rounded }
import ../rules/review { Running }
import ../rules/spools { Need, Spool, needs }
import ./build_lines { as_csv, build_lines, headings }

pub view BuildSheet() {
  live amps = bench.review.running?.usual.amps
  live lines = build_lines(bench.coils, @amps)
  live columns = headings.map(((field, label)) => {
    data_table.column(field, label, sortable: false, numeric: field != "coil")
  })

  live table = data_table.table(@lines, line => line.coil, @columns)

  <section class="build-sheet" aria-label="Build sheet">
    <header class="row">
      <h2>"Build sheet"</h2>
      <button
        class="small end"
        disabled={@lines.is_empty()}
        on.click={Files.download(File([as_csv(@lines, @amps)], "coils.csv"))}
      >
        <Icon name={icons.download}/>
        "Download CSV"
      </button>
      <button class="small" on.click={Window.print()}><Icon name={icons.printer}/>"Print"</button>
    </header>
    if bench.review.running is some(running) { <Setting running={running}/> }
    <data_table.Table table={@table} label="Coils to wind" empty="There are no coils to wind yet."/>
    if not bench.coils.is_empty() { <Needs/> }
    <p class="note">
      "Positions are to the middle of each channel. Wind the turns side by side, and keep each layer "
      "centered in its channel. The table leaves out the leads, and resistance and heat are at 20 °C."
    </p>
  </section>
}

view Setting(running: Running) {
  trim = running.peak.amps / running.usual.amps - 1.0
  background = bench.experiment.background

  <p class="setting">
    "Wire the coils in series, and set the supply to "
    <b>"{rounded(running.usual.amps, 4)} A"</b>
    " for {entered(bench.experiment.field)} mT at the center."
    if background != 0 {
      direction = if background > 0 { "along" } else { "against" }
      " That allows for a background of {entered(background.abs())} mT {direction} the coils' field."
    }
    if bench.experiment.spacing_error > 0 {
      " Spacing errors could change that current by {percent_up(trim)}, so trim it once they're mounted."
    }
    if not bench.review.passes() { <b class="danger">" This layout doesn't pass yet."</b> }
  </p>
}

view Needs() {
  <div class="needs">
    <p>"With 1 m for each coil's leads, you need:"</p>
    <ul>
      for need in needs(bench.plan.coils()) {
        <li>"{need.label()}{against(need, bench.experiment.spools)}"</li>
      }
    </ul>
  </div>
}

fn against(need: Need, spools: [Spool]) -> Text {
  if spools.is_empty() { return "" }
  short = need.shortfall(spools) else return ", and you have enough"
  ", and you're {short} m short"
}
