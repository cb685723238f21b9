import test_tabs { css, open_tab }

with test_tabs

test "everything fits a phone, a tablet and a laptop" {
  set_time_limit(120s)
  tab = open_tab("/")
  for width in [360, 700, 1024, 1280] {
    tab.resize(width, 800)
    expect not tab.overflows_horizontally(css("html"))
    expect not tab.overflows_horizontally(css(".verdict > div"))
    frame = if width == 360 { "0 0 400 400" } else { "0 0 1000 600" }
    expect tab.attribute(css("#drawing"), "viewBox") == frame
  }
}

test "random clicking and typing breaks nothing" {
  set_time_limit(180s)
  open_tab("/").run_random_steps(60)
}
