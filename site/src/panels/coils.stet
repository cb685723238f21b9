// The list of coils, with the selected set open for editing.
import icons { Icon }
import widgets/toasts
import ../bench
import ../rules/coil { CoilSet }
import ../rules/plan { letter, max_sets }
import ../rules/winding { Channel, Winding }
import ../rules/wire { Wire }
import ./cards { Cards, Heading }
import ./inputs { NumberField, RemoveButton }

pub view CoilsPanel() {
  if bench.plan.sets.is_empty() { <p class="note">"There are no coils on the bench yet."</p> }
  <Cards
    items={bench.plan.sets}
    heading_of={heading_of}
    open={bench.selected}
    on.open={bench.select(value)}
  >
    view editor(index, set) { <SetEditor index={index} set={set}/> }
  </Cards>
  <div class="row">
    for is_pair in [true, false] {
      <button disabled={not bench.plan.has_room_for_a_set()} on.click={add_set(is_pair)}>
        <Icon name={icons.plus}/>
        if is_pair { "Add a pair" } else { "Add a single coil" }
      </button>
    }
  </div>
  if not bench.plan.has_room_for_a_set() {
    <p class="note">"The bench holds up to {max_sets} pairs or single coils."</p>
  }
  <Building/>
}

view Building() {
  <h2>"For every coil"</h2>
  <div class="fields">
    <NumberField
      label="Spacing error"
      kind={inputs.allowance}
      number={bench.experiment.spacing_error}
      on.set={bench.change_experiment(it => it.spacing_error = value)}
      hint="How far each may end up to either side"
    />
    <NumberField
      label="Former wall"
      kind={inputs.allowance}
      number={bench.experiment.former_wall}
      on.set={bench.change_experiment(it => it.former_wall = value)}
      hint="The spool's thickness round its channel"
    />
  </div>
}

fn add_set(is_pair: Bool) {
  bench.change(plan => plan.add_set(is_pair))
  bench.select(bench.plan.sets.size - 1)
}

fn heading_of(index: Int, set: CoilSet) -> Heading {
  title = "{if set.is_pair { "Pair" } else { "Coil" }} {letter(index)}"
  place = if set.is_pair { "±{set.coil.position.abs()}" } else { "{set.coil.position}" }
  Heading {
    title,
    summary: "{set.coil.winding.turns.with_noun("turn")} at {place} mm",
    label: title,
  }
}

view SetEditor(index: Int, set: CoilSet) {
  (coil, winding) = (set.coil, set.coil.winding)

  <div class="fields">
    <NumberField
      label="Position"
      kind={inputs.position}
      number={coil.position}
      on.set={bench.change_set(index, it => it.coil.position = value)}
      may_round={true}
    />
    <NumberField
      label="Inner radius"
      kind={inputs.length}
      number={coil.radius}
      on.set={bench.change_set(index, it => it.coil.radius = value)}
      may_round={true}
    />
    <NumberField
      label="Channel width"
      kind={inputs.length}
      number={winding.channel.width}
      on.set={rewind(index, winding.wire, Channel { ..winding.channel, width: value })}
    />
    <NumberField
      label="Channel depth"
      kind={inputs.length}
      number={winding.channel.depth}
      on.set={rewind(index, winding.wire, Channel { ..winding.channel, depth: value })}
    />
    <label>
      "Wire"
      <select
        aria-label="Wire"
        value={winding.wire}
        on.change={rewind(index, value, winding.channel)}
      >
        for wire in Wire.all { <option value={wire.name}>{wire.label()}</option> }
      </select>
    </label>
    <NumberField
      label="Turns"
      kind={inputs.turns(winding.capacity())}
      number={winding.turns}
      on.set={set_turns(index, value)}
    />
    <label class="whole">
      <input
        type="checkbox"
        checked={coil.is_reversed}
        on.change={bench.change_set(index, it => it.coil.is_reversed = checked)}
      />
      "Reverse the current"
    </label>
    <SetButtons index={index} set={set}/>
  </div>
}

view SetButtons(index: Int, set: CoilSet) {
  winding = set.coil.winding

  <div class="row whole">
    <button
      class="small"
      disabled={winding.turns == winding.capacity()}
      on.click={set_turns(index, winding.capacity())}
    >
      "Fill channel"
    </button>
    if set.is_pair {
      <button
        class="small"
        disabled={not bench.plan.has_room_for_a_set()}
        on.click={bench.change(plan => plan.split_pair(index))}
      >
        "Split pair"
      </button>
    }
    <RemoveButton on.remove={bench.change(plan => _ = plan.sets.remove(index))}/>
  </div>
}

fn set_turns(index: Int, turns: Int) {
  before = bench.plan.sets[index].coil.winding
  if Winding.of(before.wire, before.channel, turns) is some(winding) {
    bench.change_set(index, it => it.coil.winding = winding)
  } else {
    toasts.show("This channel holds from 1 to {before.capacity()} turns.", kind: :warning)
  }
}

fn rewind(index: Int, wire: Wire, channel: Channel) {
  before = bench.plan.sets[index].coil.winding
  winding = before.rewound(wire, channel) else {
    toasts.show("Not even one turn of {wire.label()} would fit.", kind: :warning)
    return
  }

  if winding.turns < before.turns {
    toasts.show("There's only room for {winding.turns} of the {before.turns} turns now.")
  }

  bench.change_set(index, it => it.coil.winding = winding)
}
