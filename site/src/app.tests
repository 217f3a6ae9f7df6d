import test_tabs { css, open_tab }
import ./helpers { begin, breathe, finish, notices, now }

with test_tabs

test "the first session in README.md runs as shown" {
  set_time_limit(120s)
  tab = open_tab("/")
  tab.click("Wrists")
  expect tab.is_checked("Evening unwind")
  expect tab.texts(css(".totals span"))
    == ["About 9 minutes", "13 stretches", "11 connecting poses"]
  expect tab.texts(css(".changes li")) == [
    "Seated cat and cow in place of Cat and cow, to spare your wrists.",
    "Seated cactus in place of Cobra, to spare your wrists.",
  ]
  begin(tab)
  breathe(1)
  expect now(tab) == "Upward reach: Breath 1 of 3"
  for label in ["Pause", "Stay longer"] { tab.click(label) }
  expect now(tab) == "Upward reach: Breath 1 of 5"
  tab.click("Leave out Low lunge, left")
  expect tab.is_checked("In Upward reach")
  tab.click("Find another way")
  expect notices(tab) == ["Going on from Upward reach. Flamingo in place of Low lunge."]
  tab.click("Resume")
  _ = finish(tab)
  expect tab.is_visible("You held 13 stretches for 70 breaths.")
}

test "every screen fits a phone" {
  tab = open_tab("/")
  tab.resize(360, 700)
  for label in ["Poses", "Add Seated cat and cow", "Tonight", "Begin", "Something’s sore"] {
    tab.click(label)
    expect not tab.overflows_horizontally(css("html"))
  }

  expect not tab.overflows_horizontally(css("dialog"))
}

test "clicking around at random breaks nothing" {
  set_time_limit(120s)
  tab = open_tab("/")
  tab.set_frame_rate(2)
  tab.click(each("Tonight", "Poses", "Begin"))
  tab.run_random_steps(40)
}
