// Whether the layout passes, and why.
import icons { Icon }
import page
import ../bench
import ./findings { findings }

pub view Verdict() {
  // The boxes grow to fit their words, but that mustn't move the drawing under a coil that's held.
  var held_height: F64? = none

  task hold_height {
    restart on bench.is_dragging

    @held_height = if bench.is_dragging { page.rect(".verdict")?.height } else { none }
  }

  passes = bench.review.passes()
  percent = bench.review.running?.survey.even_percent() else 0

  <section
    class="verdict"
    aria-label="Verdict"
    style.height={if @held_height is some(it) { "{it}px" } else { "auto" }}
  >
    <div class="share" class.passes={passes}>
      <strong class="outcome" role="status">
        if passes { "Passes" } else { "Doesn't pass" }
      </strong>
      <p><b>"{percent}%"</b>" of the sample is in an even field"</p>
      <div class="meter"><div style.width="{percent}%"></div></div>
    </div>
    for finding in findings(bench.plan, bench.review) {
      <div class="finding" class.unmet={not finding.is_met}>
        <h2>
          <Icon name={if finding.is_met { icons.circle_check } else { icons.circle_x }}/>
          {finding.title}
          <span class="sr-only">
            if finding.is_met { " passes" } else { " fails" }
          </span>
        </h2>
        <b>{finding.figure}</b>
        <p>{finding.detail}</p>
      </div>
    }
  </section>
}
