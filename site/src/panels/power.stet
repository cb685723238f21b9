// The power supply's limits, and how the coils are cooled.
import ../bench
import ../rules/experiment { Cooling }
import ./inputs { NumberField }

pub view PowerPanel() {
  supply = bench.experiment.supply

  <h2>"The supply's limits"</h2>
  <div class="fields">
    <NumberField
      label="Current limit"
      kind={inputs.limit("A")}
      number={supply.amps}
      on.set={bench.change_experiment(it => it.supply.amps = value)}
    />
    <NumberField
      label="Voltage limit"
      kind={inputs.limit("V")}
      number={supply.volts}
      on.set={bench.change_experiment(it => it.supply.volts = value)}
    />
    <NumberField
      label="Power limit"
      kind={inputs.limit("W")}
      number={supply.watts}
      on.set={bench.change_experiment(it => it.supply.watts = value)}
    />
  </div>
  <p class="note">
    "All the coils are in series. The supply has to manage with every coil misplaced and at its "
    "hottest. Leave a little over for the leads."
  </p>
  <h2>"Heat"</h2>
  <div class="fields">
    <label>
      "Cooling"
      <select
        aria-label="Cooling"
        value={bench.experiment.cooling}
        on.change={bench.change_experiment(it => it.cooling = value)}
      >
        for cooling in Cooling.all { <option value={cooling.name}>{cooling.label}</option> }
      </select>
    </label>
    <NumberField
      label="Hottest allowed"
      kind={inputs.celsius}
      number={bench.experiment.hottest}
      on.set={bench.change_experiment(it => it.hottest = value)}
    />
  </div>
  <p class="note">
    "Temperatures are rough estimates for a winding's inside, where it's hottest, in a room at 20 °C."
    " A long bore sheds no heat, and coils that lie on or against each other run hotter."
  </p>
}
