// The "Stay longer" button, and what the page shows after a press.
import test_tabs { BrowserTab, css, open_tab, wait }
import ../helpers {
  begin_with, breathe, breathe_until, ends_after, finish, holds, is_on_screen, notices, now,
  own_sequence, sides_together, stretches,
}

with test_tabs

// "Evening unwind" reaches breath 2 of 5 in Forward fold after 16 breaths.
fn after_a_press_in_forward_fold() -> BrowserTab {
  tab = begin_with([], after_breaths: 16)
  expect now(tab) == "Forward fold: Breath 2 of 5"
  tab.click("Stay longer")
  tab
}

test "each press adds two breaths, for this session only" {
  set_time_limit(120s)
  tab = after_a_press_in_forward_fold()
  expect now(tab) == "Forward fold: Breath 2 of 7" and notices(tab) == []
  expect tab.count(css(".bead")) == 7 and stretches(tab)[0] == "Forward fold: 7 breaths"
  breathe(5)
  expect now(tab) == "Forward fold: Breath 7 of 7" and tab.is_visible("7 min left")
  tab.click("Stay longer")
  expect now(tab) == "Forward fold: Breath 7 of 9"
  expect ends_after(tab, 105 - 21)
  expect sides_together(finish(tab)) == [
    "Upward reach 3", "Standing side bend 3", "Forward fold 9", "Low lunge 5", "Cat and cow 6",
    "Cobra 4", "Child’s pose 6", "Seated fold 6", "Lying twist 6", "Deep rest 10",
  ]
  tab.click("Done")
  expect holds(tab).has("Forward fold 5")
}

test "she can stay longer while paused, but not in a movement or a connecting pose" {
  tab = begin_with([])
  expect now(tab) == "Upward reach: Moving" and tab.is_disabled("Stay longer")
  breathe(1)
  for label in ["Pause", "Stay longer"] { tab.click(label) }
  wait(1m)
  expect now(tab) == "Upward reach: Breath 1 of 5" and tab.is_visible("Paused")
  tab.click("Resume")
  breathe_until(tab, "Mountain: Breath 1 of 1")
  expect tab.is_visible("Passing through") and tab.is_disabled("Stay longer")
}

test "a press on the left side lengthens the right too, where the button is disabled" {
  tab = begin_with([])
  breathe_until(tab, "Standing side bend, left: Breath 3 of 3")
  tab.click("Stay longer")
  expect holds(tab)[..2] == ["Standing side bend 5", "Forward fold 5"]
  breathe(4)
  expect now(tab) == "Standing side bend, right: Breath 1 of 5" and tab.is_disabled("Stay longer")
}

test "a hold grows to 30, and then the button is disabled" {
  set_time_limit(120s)
  tab = begin_with(own_sequence(["Butterfly"], breaths: 27), after_breaths: 1)
  tab.click("Stay longer")
  expect now(tab) == "Butterfly: Breath 1 of 29" and tab.is_visible("3 min left")
  tab.click("Stay longer")
  expect now(tab) == "Butterfly: Breath 1 of 30" and tab.is_disabled("Stay longer")
  tab.press("space")
  expect tab.is_visible("Paused")
}

test "a hold may pass three times as written" {
  set_time_limit(120s)
  tab = begin_with(own_sequence(["Butterfly"], breaths: 1), minutes: 3, after_breaths: 1)
  expect now(tab) == "Butterfly: Breath 1 of 3"
  tab.click("Stay longer")
  expect now(tab) == "Butterfly: Breath 1 of 5"
}

test "the time left allows for the longer hold" {
  set_time_limit(120s)
  tab = begin_with(own_sequence(["Butterfly"], breaths: 12), after_breaths: 1)
  expect tab.is_visible("1 min left")
  tab.click("Stay longer")
  expect tab.is_visible("2 min left")
}

test "with a time set, later holds make room, and there's no notice" {
  set_time_limit(120s)
  tab = begin_with([], minutes: 15, after_breaths: 95)
  expect now(tab) == "Child’s pose: Breath 1 of 13"
  tab.click("Stay longer")
  expect notices(tab) == []
  expect ends_after(tab, 180 - 95)
  expect sides_together(finish(tab)).last_items(4)
    == ["Child’s pose 15", "Seated fold 12", "Lying twist 12", "Deep rest 20"]
}

test "she's led back to the longer hold if she came out" {
  tab = after_a_press_in_forward_fold()
  breathe_until(tab, "Forward fold: Breath 6 of 7")
  for label in [
    "Something’s sore", "Wrists", "In Mountain", "I came out of it", "Find another way",
  ] {
    tab.click(label)
  }

  expect now(tab) == "Forward fold: Moving"
  wait(7s)
  expect now(tab) == "Forward fold: Breath 6 of 7"
}

test "a longer hold outlasts never having gone in, and another tab's mark on the way back" {
  set_time_limit(120s)
  tab = begin_with(["Tired legs"], minutes: 5)
  breathe_until(tab, "Butterfly: Breath 2 of 4")
  for label in [
    "Stay longer", "Leave out Bridge", "In Pigeon, right", "I never went in", "Find another way",
  ] {
    tab.click(label)
  }

  expect tab.is_disabled("Stay longer")
  open_tab("/").click("Neck")
  expect tab.is_visible("No weight on neck") and finish(tab).has("Butterfly: 6")
}

test "a stand-in doesn't inherit the extra breaths" {
  set_time_limit(120s)
  tab = after_a_press_in_forward_fold()
  breathe_until(tab, "Forward fold: Breath 6 of 7")
  for label in ["Not this pose", "In Forward fold", "Find another way"] { tab.click(label) }
  expect holds(tab)[0] == "Downward dog 5" and tab.is_visible("for Forward fold")
  expect finish(tab)[3..5] == ["Forward fold: 5 of 7", "Downward dog: 5"]
}

test "on a phone, all four buttons show, and the space bar pauses after a press" {
  set_time_limit(120s)
  (width, height) = each((360, 700), (667, 375))
  tab = begin_with([])
  tab.resize(width, height)
  breathe(16)
  for label in ["Pause", "Stay longer", "Not this pose", "Something’s sore"] {
    expect is_on_screen(tab, label, width, height)
  }

  tab.click("Stay longer")
  tab.press("space")
  expect tab.is_visible("Paused") and now(tab) == "Forward fold: Breath 2 of 7"
}

test "the button stays beside the main one, whatever that says" {
  set_time_limit(120s)
  tab = begin_with(["Wrists", "Knees"])
  tab.resize(each(360, 1280), 700)
  (main, box) = (tab.bounding_box("Pause"), tab.bounding_box("Stay longer"))
  expect box.y == main.y and box.x > main.x
  breathe(1)
  tab.click("Pause")
  expect tab.bounding_box("Stay longer") == box
  tab.click("Resume")
  wait(2m)
  at_gap = tab.bounding_box("Stay longer")
  expect (at_gap.x, at_gap.y) == (box.x, tab.bounding_box("I’m there").y)
  expect tab.is_disabled("Stay longer")
}
