// The dialog that searches for layouts, and offers what it finds.
import icons { Icon }
import worker
import widgets/dialog
import ../bench
import ../figures { entered, percent_up, rounded, setting }
import ../drawing/camera { Camera }
import ../drawing/thumbnail { Thumbnail, shared_camera }
import ../drawing/viewport
import ../rules/coil { overall_length }
import ../rules/lengths { mm }
import ../rules/spools { Spool, needs }
import ../suggest/designs { all_designs }
import ../suggest/offer { Offer, find_offer, is_worth_trying }
import ../suggest/suggestion { Suggestion }

pub view Suggestions(on.close) {
  var offers = List<Offer>()
  var not_found = List<Text>()
  var is_searching = true

  // Another tab may change the plan while this is open, and then the offers no longer apply.
  task look {
    restart on bench.saved_plan

    (@offers, @not_found, @is_searching) = ([], [], true)
    plan = copy bench.saved_plan
    for design in [none] + all_designs().map(it => some(it)) {
      if not is_worth_trying(design, @offers) { continue }
      found = await worker.run(() => find_offer(design, plan)) else find_offer(design, plan)
      if found is some(offer) {
        @offers.push(offer)
      } else if design is some(it) {
        @not_found.push(it.title())
      }
    }

    @offers.sort_by(offer => not offer.suggestion.passes)
    @is_searching = false
  }

  fn use(suggestion: Suggestion) {
    bench.use(suggestion)
    viewport.fit()
    on.close()
  }

  <dialog.Dialog class="suggestions" aria-label="Suggestions" on.close={on.close()}>
    <header class="row">
      <h2>
        "Coils for {entered(bench.experiment.field)} mT, even to {entered(bench.experiment.tolerance)}%"
      </h2>
      <button class="ghost icon end" aria-label="Close" on.click={on.close()}>
        <Icon name={icons.x}/>
      </button>
    </header>
    <p role="status" aria-busy={@is_searching}>
      if @is_searching { "Searching…" } else { {advice(@offers, bench.experiment.spools)} }
    </p>
    if shared_camera(@offers.map(offer => offer.suggestion.plan)) is some(camera) {
      <ul>
        for offer in @offers {
          <OfferCard offer={offer} camera={camera} on.use={use(offer.suggestion)}/>
        }
      </ul>
    }
    if not @is_searching and not @not_found.is_empty() {
      <p class="not-found">"Nothing was found for: {@not_found.join("; ")}."</p>
    }
  </dialog.Dialog>
}

fn advice(offers: [Offer], spools: [Spool]) -> Text {
  if offers.any(offer => offer.suggestion.passes) {
    return "Each of these clears everything and stays within the supply's limits, even with spacing errors."
  }

  usual = if offers.is_empty() {
    "No layout was found that clears everything and stays within the supply's limits and the temperature. Try a weaker field, a stronger supply, better cooling or more room."
  } else {
    "These can be built, but none is even enough. Try a smaller spacing error, a higher axis or a looser tolerance."
  }

  if spools.is_empty() { usual } else { "{usual} Other wire, or more of it, may help." }
}

view OfferCard(offer: Offer, camera: Camera, on.use) {
  suggestion = offer.suggestion
  (coils, experiment) = (suggestion.plan.coils(), suggestion.plan.experiment)
  radius = coils.map(coil => mm(coil.radius) + mm(coil.winding.channel.depth)).max() else 0.0

  <li>
    <Thumbnail plan={suggestion.plan} camera={camera}/>
    <h3>
      {offer.title}
      if suggestion.passes {
        <span class="badge success">"Passes"</span>
      } else {
        <span class="badge warning">"Not even enough"</span>
      }
    </h3>
    <p class="note">{offer.summary}</p>
    <dl>
      <dt>"At worst"</dt>
      <dd>{percent_up(suggestion.worst, limit: experiment.allowed_deviation())}</dd>
      <dt>"Supply"</dt>
      <dd>{setting(suggestion.load, experiment.supply)}</dd>
      <dt>"Heat"</dt>
      <dd>"{rounded(suggestion.load.watts())} W"</dd>
      <dt>"Diameter"</dt>
      <dd>"{(2.0 * radius).to_fixed(0)} mm"</dd>
      <dt>"Length"</dt>
      <dd>"{overall_length(coils)} mm"</dd>
      <dt>"Wire"</dt>
      for need in needs(coils) { <dd>{need.label()}</dd> }
    </dl>
    <button aria-label="Use {offer.title}" on.click={on.use()}>"Use this layout"</button>
  </li>
}
