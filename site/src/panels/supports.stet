// The things that coils have to stay clear of.
import icons { Icon }
import widgets/toasts
import ../bench
import ../rules/experiment { Name, Side, Support }
import ../rules/lengths { mm, nearest_distance }
import ./cards { Cards, Heading }
import ./inputs { NumberField, RemoveButton }

pub view SupportsPanel() {
  var open = 0

  fn add() {
    offset = nearest_distance(mm(bench.experiment.sample.diameter) / 2.0)
    holder = Support {
      name: "Holder",
      side: :around,
      position: 0,
      length: 10,
      offset,
      thickness: 10,
    }

    bench.change_experiment(it => it.supports.push(holder))
    @open = bench.experiment.supports.size - 1
  }

  <div class="fields">
    <NumberField
      label="Axis height"
      kind={inputs.length}
      number={bench.experiment.axis_height}
      on.set={bench.change_experiment(it => it.move_axis(value))}
    />
  </div>
  <p class="note">
    "That's from the top of the bench, and no coil can reach further from the axis."
    " A support that stands on the bench stays on it."
  </p>
  if bench.experiment.supports.is_empty() {
    <p class="note">"Add any posts, mounts, tubes or beams that a coil mustn't go through."</p>
  }
  <Cards
    items={bench.experiment.supports}
    heading_of={(_, it) => heading_of(it)}
    open={@open}
    on.open={@open = value}
  >
    view editor(index, support) { <SupportEditor index={index} support={support}/> }
  </Cards>
  <div class="row"><button on.click={add()}><Icon name={icons.plus}/>"Add a support"</button></div>
}

fn heading_of(support: Support) -> Heading {
  Heading { title: support.name, summary: "at {support.position} mm", label: support.name }
}

view SupportEditor(index: Int, support: Support) {
  <div class="fields">
    <label>"Name" <input value={support.name[..]} on.change={rename(index, value)}/></label>
    <label>
      "Side of the axis"
      <select
        aria-label="Side of the axis"
        value={support.side}
        on.change={change(index, it => it.side = value)}
      >
        for side in Side.all { <option value={side.name}>{side.label}</option> }
      </select>
    </label>
    <NumberField
      label="Position"
      kind={inputs.position}
      number={support.position}
      on.set={change(index, it => it.position = value)}
    />
    <NumberField
      label="Length along axis"
      kind={inputs.length}
      number={support.length}
      on.set={change(index, it => it.length = value)}
    />
    <NumberField
      label="Gap from axis"
      kind={inputs.distance}
      number={support.offset}
      on.set={change(index, it => it.offset = value)}
    />
    <NumberField
      label="Reach outward"
      kind={inputs.length}
      number={support.thickness}
      on.set={change(index, it => it.thickness = value)}
    />
    <div class="row whole">
      <RemoveButton on.remove={bench.change_experiment(it => _ = it.supports.remove(index))}/>
    </div>
  </div>
}

fn change(index: Int, make_change: fn(edit Support)) {
  bench.change_experiment(it => make_change(edit it.supports[index]))
}

fn rename(index: Int, text: Str) {
  if Name.of(text.trim()) is some(name) {
    change(index, it => it.name = copy name)
  } else {
    toasts.show("A support needs a short name.", kind: :warning)
  }
}
