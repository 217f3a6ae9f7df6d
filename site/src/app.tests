import test_tabs { css, open_tab }

with test_tabs

test "every screen fits a phone" {
  tab = open_tab("/")
  tab.resize(360, 700)
  for label in ["Poses", "Add Seated cat and cow", "Tonight", "Begin", "Something’s sore"] {
    tab.click(label)
    expect not tab.overflows_horizontally(css("html"))
  }

  expect not tab.overflows_horizontally(css("dialog"))
}

test "clicking around at random breaks nothing" {
  set_time_limit(120s)
  tab = open_tab("/")
  tab.set_frame_rate(2)
  tab.click(each("Tonight", "Poses", "Begin"))
  tab.run_random_steps(40)
}
