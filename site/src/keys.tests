import test_tabs { BrowserTab, css, open_tab, wait }
import ./helpers { begin_with, breathe, notice_box, now, own_sequence, stretches }

with test_tabs

// Whether one press of the space bar pauses the session, and a second lets it go on.
fn space_bar_works(tab: BrowserTab) -> Bool {
  tab.press("space")
  has_paused = tab.is_visible("Paused")
  tab.press("space")
  has_paused and tab.is_visible("Pause") and tab.count(css("dialog, select:open")) == 0
}

test "the space bar pauses after she clicks the figure or the name, or sets the pace or the sound" {
  set_time_limit(120s)
  tab = begin_with([], after_breaths: 1)
  tab.click(css(".stage"))
  expect space_bar_works(tab)
  tab.click(css("h1"))
  expect space_bar_works(tab)
  tab.point_at("Seconds a breath", 30.0, 8.0)
  tab.pointer_down()
  tab.point_at("Seconds a breath", 400.0, 8.0)
  tab.pointer_up()
  expect tab.is_visible("10 seconds a breath") and space_bar_works(tab)
  tab.type("Sound", "Chimes")
  expect tab.is_focused("Sound") and space_bar_works(tab)
}

test "after a reroute, the space bar pauses again" {
  tab = begin_with(["Tired legs"], sound: :chimes, after_breaths: 1)
  tab.click("Not this pose")
  tab.press("enter")
  tab.press("space")
  expect now(tab) == "Mountain: Moving" and tab.is_visible("Paused")
}

test "the space bar still pauses if she clicks the button while it's disabled" {
  set_time_limit(120s)
  tab = begin_with([])
  expect tab.is_disabled("Stay longer")
  tab.point_at(css(".stay"), 20.0, 20.0)
  tab.pointer_down()
  tab.pointer_up()
  tab.press("space")
  expect tab.is_visible("Paused") and stretches(tab)[0] == "Upward reach: 3 breaths"
}

test "a click on Stay longer hands the focus back, even while it's disabled, so Enter pauses too" {
  set_time_limit(120s)
  (breaths, hold) = each((0, "Upward reach: 3 breaths"), (1, "Upward reach: 5 breaths"))
  tab = begin_with([], after_breaths: breaths)
  tab.point_at(css(".stay"), 20.0, 20.0)
  tab.pointer_down()
  tab.pointer_up()
  tab.press("enter")
  expect tab.is_visible("Paused") and tab.is_focused("Resume") and stretches(tab)[0] == hold
}

test "wherever on the screen she last clicked, the space bar pauses, even if she had been tabbing" {
  set_time_limit(120s)
  tab = begin_with([])
  tab.resize(800, 600)
  breathe(1)
  row = each(0..10)
  for column in 0..10 {
    tab.press("tab")
    tab.point_at(css(".guide"), F64(column * 80 + 40), F64(row * 60 + 30))
    tab.pointer_down()
    tab.pointer_up()

    // The click may have opened a question or the list of sounds, or paused the session.
    tab.press("escape")
    if tab.is_visible("Paused") { tab.press("space") }
    expect (column, space_bar_works(tab)) == (column, true)
  }
}

test "the space bar pauses after a click on a notice, and once the control that she tabbed to is gone" {
  set_time_limit(120s)
  tab = begin_with([], after_breaths: 1)
  open_tab("/").click("Wrists")
  for target in [css("{notice_box} span"), "Dismiss"] {
    tab.click(target)
    expect space_bar_works(tab)
  }

  while not tab.is_focused("Leave out Standing side bend, left") { tab.press("tab") }
  breathe(3)
  expect now(tab) == "Standing side bend, left: Moving" and space_bar_works(tab)
}

test "the space bar crosses a gap, acts once if it's held, and does nothing behind a question" {
  set_time_limit(120s)
  tab = begin_with(["Wrists", "Knees"])
  wait(2m)
  tab.click(css("h1"))
  tab.key_down("space")
  tab.key_repeat("space")
  tab.key_up("space")
  expect now(tab) == "One-knee hug, left: Breath 1 of 5" and not tab.is_visible("Paused")
  for target in ["Something’s sore", css("dialog h2")] { tab.click(target) }
  tab.press("space")
  tab.click("Never mind")
  expect not tab.is_visible("Paused")
}

test "a button that she tabs to keeps the space bar" {
  tab = begin_with([], after_breaths: 1)
  for key in ["tab", "tab", "space"] { tab.press(key) }
  expect tab.is_visible("Leave out Upward reach?")
  tab.click("Never mind")
  expect not tab.is_visible("Paused") and tab.is_visible("Pause")
}

test "each control that she tabs to keeps what the space bar does there" {
  set_time_limit(120s)
  (control, shown) = each(
    ("End", css("dialog")),
    ("Pause", "Paused"),
    ("Stay longer", "Breath 1 of 5"),
    ("Not this pose", css("dialog")),
    ("Something’s sore", css("dialog")),
    ("Leave out Cobra", css("dialog")),
    ("Sound", css("select:open")),
  )
  tab = begin_with([], after_breaths: 1)
  tab.click(css("h1"))
  while not tab.is_focused(control) {
    tab.press(if control == "End" { "shift+tab" } else { "tab" })
  }

  tab.press("space")
  expect tab.is_visible(shown) and tab.is_visible("Paused") == (control == "Pause")
}

test "after tabbing to Stay longer, the space bar presses it each time, until it's disabled" {
  set_time_limit(120s)
  tab = begin_with(own_sequence(["Butterfly"], breaths: 27), after_breaths: 1)
  for key in ["tab", "space", "space"] { tab.press(key) }
  expect now(tab) == "Butterfly: Breath 1 of 30" and not tab.is_visible("Paused")
  wait(1s)
  expect space_bar_works(tab)
}

test "after tabbing to the pace, the arrows set it and the space bar pauses" {
  set_time_limit(120s)
  tab = begin_with([])
  while not tab.is_focused("Seconds a breath") { tab.press("tab") }
  tab.press("right")
  expect tab.is_visible("6 seconds a breath") and space_bar_works(tab)
}
