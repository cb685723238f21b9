// The spools of wire that suggestions have to keep to.
import icons { Icon }
import widgets/toasts
import ../bench
import ../rules/spools { Spool, Spools }
import ../rules/wire { Wire }
import ./cards { Cards, Heading }
import ./inputs { NumberField, RemoveButton }

pub view SpoolsPanel() {
  var open = 0

  // The gauges that her coils use are offered first.
  live unlisted = (bench.coils.map(it => it.coil.winding.wire) + Wire.all).first_where(
    wire => bench.experiment.spools.all(spool => spool.wire != wire)
  )

  fn add() {
    wire = @unlisted else return
    change(it => it.push(Spool { wire, length: 100 }))
    @open = bench.experiment.spools.size - 1
  }

  <p class="note">
    if bench.experiment.spools.is_empty() {
      "No spools are listed, so a suggestion may use any wire. Add yours to keep it to those."
    } else {
      "New designs use only these spools, with 1 m over for each coil's leads."
    }
  </p>
  <Cards
    items={bench.experiment.spools}
    heading_of={(_, it) => heading_of(it)}
    open={@open}
    on.open={@open = value}
  >
    view editor(index, spool) { <SpoolEditor index={index} spool={spool}/> }
  </Cards>
  <div class="row">
    <button disabled={@unlisted is none} on.click={add()}>
      <Icon name={icons.plus}/>
      "Add a spool"
    </button>
  </div>
}

fn heading_of(spool: Spool) -> Heading {
  gauge = spool.wire.label()
  Heading { title: gauge, summary: "{spool.length} m left", label: "Spool of {gauge}" }
}

view SpoolEditor(index: Int, spool: Spool) {
  <div class="fields">
    <label>
      "Gauge"
      <select
        aria-label="Gauge"
        value={spool.wire}
        on.change={change(it => it[index].wire = value)}
      >
        for wire in Wire.all { <option value={wire.name}>{wire.label()}</option> }
      </select>
    </label>
    <NumberField
      label="Length left"
      kind={inputs.stock}
      number={spool.length}
      on.set={change(it => it[index].length = value)}
    />
    <div class="row whole"><RemoveButton on.remove={change(it => _ = it.remove(index))}/></div>
  </div>
}

fn change(make_change: fn(edit List<Spool>)) {
  var changed: List<Spool> = copy bench.experiment.spools
  make_change(edit changed)
  if Spools.of(changed) is some(spools) {
    bench.change_experiment(it => it.spools = copy spools)
  } else {
    toasts.show("That gauge is already listed, and there's one spool for each.", kind: :warning)
  }
}
