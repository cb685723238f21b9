// What's drawn of the field itself, in millimeters.
import ../rules/plan { Plan }
import ../rules/probe { Probe }
import ../rules/survey { Survey }
import ./contours { line_through }
import ./field_lines { field_lines }
import ./regions { Regions }

pub view EvenRegion(plan: Plan, probe: Probe, is_rough: Bool) {
  live regions = Regions(plan, probe, is_rough: is_rough)

  for i, halo in @regions.halos key i { <path class="halo" d={halo}/> }
  <path class="even-as-drawn" d={@regions.even_as_drawn}/>
  <path class="even" d={@regions.even}/>
}

pub view FieldLines(plan: Plan, probe: Probe) {
  live sources = probe.sources.map(source => source.smoothed())
  live path = field_lines(plan, @sources).map(line => line_through(line)).join("")

  <path class="field-line" d={@path}/>
  <path class="field-line" d={@path} transform="scale(1 -1)"/>
}

pub view CheckedPoints(survey: Survey) {
  <path class="points within" d={dots(survey, is_within: true)}/>
  <path class="points missed" d={dots(survey, is_within: false)}/>
}

// Each checked ring is cut twice, so it has a dot above the axis and one below.
fn dots(survey: Survey, is_within: Bool) -> Text {
  var path = ""
  for checked in survey.checked {
    if survey.accepts(checked) != is_within { continue }
    (z, r) = (checked.point.z.to_fixed(2), checked.point.r.to_fixed(2))
    path.add("M{z} {r}h0M{z} -{r}h0")
  }

  path
}

pub view Legend() {
  <figcaption class="legend">
    <span class="key-even">"Even, with spacing errors"</span>
    <span class="key-as-drawn">"Even if placed exactly"</span>
    <span class="key-missed">"Checked point that fails"</span>
    <span class="key-halo">"3, 10 and 30 times the tolerance"</span>
    <span class="key-line">"Field line"</span>
  </figcaption>
}
