import test_tabs { css, open_tab }
import ./examples
import ./pages { open_with }
import ./rules/experiment { Supply }

with test_tabs

test "everything fits a phone, a tablet and a laptop" {
  set_time_limit(120s)
  tab = open_tab("/")
  for width in [360, 700, 1024, 1280] {
    tab.resize(width, 800)
    expect not tab.overflows_horizontally(css("html"))
    expect not tab.overflows_horizontally(css(".verdict > div"))
    frame = if width == 360 { "0 0 400 400" } else { "0 0 1000 600" }
    expect tab.attribute(css("#drawing"), "viewBox") == frame
  }
}

test "the verdict shows all of its figures, however long they are and whatever the window" {
  set_time_limit(120s)
  var plan = examples.vapor_cell()
  plan.experiment.field = each(0.0001, 0.01, 2, 2000)
  plan.experiment.tolerance = 1.1735
  plan.experiment.supply = Supply { amps: 99_999.99, volts: 99_999.99, watts: 99_999.99 }
  tab = open_with(plan)
  for width in [320, 360, 641, 901, 1024, 1241, 1280, 1600] {
    tab.resize(width, 800)
    expect not tab.overflows_horizontally(css(".verdict > div"))
    expect tab.bounding_box(css(".share b")).height <= 36.0
    texts = tab.bounding_boxes(css(".finding p"))
    for at, box in tab.bounding_boxes(css(".finding")) {
      expect texts[at].y + texts[at].height <= box.y + box.height
    }
  }
}

test "random clicking and typing breaks nothing" {
  set_time_limit(180s)
  open_tab("/").run_random_steps(60)
}
