// What becomes of her breaths when she says that she came out of a stretch, or never went in.
import test_tabs { BrowserTab, css, open_tab, wait }
import ../helpers { begin_with, breathe, breathe_until, finish, next_breaths, notices, now, places }

with test_tabs

fn leaving_out_bridge_from_pigeon() -> BrowserTab {
  tab = begin_with(["Tired legs"])
  breathe_until(tab, "Pigeon, right: Breath 7 of 8")
  for label in ["Leave out Bridge", "In All fours"] { tab.click(label) }
  tab
}

fn pigeons(summary: [Text]) -> List<Text> { summary.filter(line => line.starts_with("Pigeon")) }

test "a side that she came out of goes on from the breath that she was on" {
  set_time_limit(120s)
  tab = leaving_out_bridge_from_pigeon()
  expect tab.is_checked("I came out of it")
  tab.click("Find another way")
  wait(2s)
  expect next_breaths(tab, 4) == [
    "Pigeon, right: Moving",
    "Pigeon, right: Breath 7 of 8",
    "Pigeon, right: Breath 8 of 8",
    "All fours: Moving",
  ]
  expect pigeons(finish(tab)) == ["Pigeon, left: 8", "Pigeon, right: 8"]
}

test "a side that she never went into starts at its first breath" {
  set_time_limit(120s)
  tab = leaving_out_bridge_from_pigeon()
  for label in ["I never went in", "Find another way"] { tab.click(label) }
  wait(2s)
  expect next_breaths(tab, 2) == ["Pigeon, right: Moving", "Pigeon, right: Breath 1 of 8"]
}

test "she can say that she never went in, and the route starts from where she stayed" {
  set_time_limit(120s)
  tab = begin_with(["Tired legs"], sound: :chimes, after_breaths: 33)
  tab.click("Not this pose")
  tab.click("In Downward dog")
  tab.click("I never went in")
  tab.click("Find another way")
  expect notices(tab)[0].starts_with("Going on from Downward dog.")
  wait(10m)
  expect tab.is_visible("Figure four, left") and not tab.is_visible("Pigeon, left")
}

test "she keeps her breaths through another reroute on the way back, from either tab" {
  set_time_limit(120s)
  tab = leaving_out_bridge_from_pigeon()
  for label in ["Find another way", "Leave out Butterfly"] { tab.click(label) }
  expect places(tab) == ["In Pigeon, left", "In All fours", "In Pigeon, right"]
  expect tab.is_checked("In All fours")
  tab.click("Find another way")
  open_tab("/").click("Neck")
  wait(2s)
  expect tab.is_visible("No weight on neck") and tab.count(css(".bead.lit")) == 6
  expect next_breaths(tab, 2) == ["Pigeon, right: Moving", "Pigeon, right: Breath 7 of 8"]
}

test "a stretch that's ruled out on the way back has what she finished" {
  set_time_limit(120s)
  tab = leaving_out_bridge_from_pigeon()
  for label in ["Find another way", "Not this pose", "Find another way"] { tab.click(label) }
  expect pigeons(finish(tab)) == ["Pigeon, left: 8", "Pigeon, right: 6 of 8"]
}

test "a stretch that she came out of and declines has what she finished, and a whole stand-in" {
  set_time_limit(120s)
  tab = begin_with(["Tired legs"])
  breathe_until(tab, "Pigeon, left: Breath 3 of 8")
  for label in ["Not this pose", "In Downward dog", "Find another way"] { tab.click(label) }
  expect notices(tab)[0].starts_with("Going on from Downward dog.")
  expect finish(tab)[3..7]
    == ["Downward dog: 5", "Pigeon, left: 2 of 8", "Figure four, left: 8", "Figure four, right: 8"]
}

test "she's led back through the connecting poses, and the second side has all its breaths" {
  set_time_limit(120s)
  tab = begin_with(["Lower back"])
  breathe_until(tab, "Banana, left: Breath 3 of 3")
  for label in ["Leave out Cat and cow", "In All fours", "Find another way"] { tab.click(label) }
  wait(2s)
  expect next_breaths(tab, 10) == [
    "Lying face down: Moving", "Lying face down: Breath 1 of 1",
    "Long stretch: Moving", "Long stretch: Breath 1 of 1",
    "Banana, left: Moving", "Banana, left: Breath 3 of 3",
    "Banana, right: Moving", "Banana, right: Breath 1 of 3",
    "Banana, right: Breath 2 of 3", "Banana, right: Breath 3 of 3",
  ]
}

test "if another tab rules a stretch out while she's saying that she came out, it keeps its count" {
  set_time_limit(120s)
  tab = leaving_out_bridge_from_pigeon()
  open_tab("/").click("Lower back")
  expect tab.is_checked("In Pigeon, right") and not tab.is_visible("I came out of it")
  tab.click("Find another way")
  expect pigeons(finish(tab)) == ["Pigeon, left: 8", "Pigeon, right: 6 of 8"]
}

fn is_asked_what_happened(tab: BrowserTab, place: Str) -> Bool {
  for label in ["Not this pose", place] { tab.click(label) }
  is_asked = tab.is_visible("I came out of it")
  tab.click("Never mind")
  is_asked
}

test "she's asked what happened only after a finished breath, and from an earlier position" {
  tab = begin_with([])
  breathe_until(tab, "Upward reach: Breath 2 of 3")
  expect not is_asked_what_happened(tab, "I haven’t started")
  breathe_until(tab, "Standing side bend, left: Breath 1 of 3")
  expect not is_asked_what_happened(tab, "In Upward reach")
  breathe(1)
  expect is_asked_what_happened(tab, "In Upward reach")
  expect not is_asked_what_happened(tab, "In Standing side bend, left")
}

test "once she has come out, she's asked again only after another finished breath" {
  set_time_limit(120s)
  tab = leaving_out_bridge_from_pigeon()
  tab.click("Find another way")
  expect now(tab) == "Pigeon, right: Moving" and not is_asked_what_happened(tab, "In All fours")
  breathe_until(tab, "Pigeon, right: Breath 7 of 8")
  expect not is_asked_what_happened(tab, "In All fours")
  breathe_until(tab, "Pigeon, right: Breath 8 of 8")
  expect is_asked_what_happened(tab, "In All fours")
}
