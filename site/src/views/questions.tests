import test_tabs { BrowserTab, css, open_tab, wait }
import ../helpers {
  begin_with, breathe, breathe_until, ends_after, finish, holds, is_on_screen, notices, now, route,
  sides_together, stretches,
}

with test_tabs

// "Tired legs" moves from downward dog to pigeon after 6 + 2 + 6 + 2 + 6 + 2 + 6 breaths.
test "declining the pose that she's in reroutes from that pose" {
  tab = begin_with(["Tired legs"], sound: :chimes, after_breaths: 33)
  expect now(tab) == "Pigeon, left: Breath 3 of 8"
  tab.click("Not this pose")
  expect tab.is_checked("In Pigeon, left")
  tab.click("Find another way")
  expect now(tab) == "All fours: Moving"
  expect notices(tab) == ["Going on from Pigeon, left. Figure four in place of Pigeon."]
  expect stretches(tab)[..3]
    == ["Figure four, left: 8 breaths", "Figure four, right: 8 breaths", "Butterfly: 8 breaths"]
}

test "she can say that she never went in, and the route starts from where she stayed" {
  set_time_limit(120s)
  tab = begin_with(["Tired legs"], sound: :chimes, after_breaths: 33)
  tab.click("Not this pose")
  tab.click("In Downward dog")
  tab.click("I never went in")
  tab.click("Find another way")
  expect notices(tab)[0].starts_with("Going on from Downward dog.")
  wait(10m)
  expect tab.is_visible("Figure four, left") and not tab.is_visible("Pigeon, left")
}

fn places(tab: BrowserTab) -> List<Text> { tab.texts(css("label:has([name=place])")) }

test "she can say that she stayed in the last stretch, and doesn't repeat it" {
  set_time_limit(120s)
  tab = begin_with(["Knees"])
  breathe_until(tab, "Plank: Breath 1 of 1")
  tab.click("Something’s sore")
  expect places(tab) == ["In Forward fold", "In Downward dog", "In Plank"]
  expect tab.is_checked("In Plank")
  for label in ["Wrists", "In Forward fold"] { tab.click(label) }
  expect not tab.is_visible("I came out of it")
  tab.click("Find another way")
  expect notices(tab)[0].starts_with("Going on from Forward fold.")
  wait(1m)
  expect tab.has_text(css(".count"), "no listed way here from Forward fold")
  expect finish(tab).filter(line => line.starts_with("Forward fold")) == ["Forward fold: 5"]
}

fn leaving_out_bridge_from_pigeon() -> BrowserTab {
  tab = begin_with(["Tired legs"])
  breathe_until(tab, "Pigeon, right: Breath 7 of 8")
  for label in ["Leave out Bridge", "In All fours"] { tab.click(label) }
  tab
}

fn next_breaths(tab: BrowserTab, count: Int) -> List<Text> {
  var seen = List<Text>()
  for _ in 0..count {
    seen.push(now(tab))
    breathe(1)
  }

  seen
}

fn pigeons(summary: [Text]) -> List<Text> { summary.filter(line => line.starts_with("Pigeon")) }

test "a side that she came out of goes on from the breath that she was on" {
  set_time_limit(120s)
  tab = leaving_out_bridge_from_pigeon()
  expect tab.is_checked("I came out of it")
  tab.click("Find another way")
  wait(2s)
  expect next_breaths(tab, 4) == [
    "Pigeon, right: Moving",
    "Pigeon, right: Breath 7 of 8",
    "Pigeon, right: Breath 8 of 8",
    "All fours: Moving",
  ]
  expect pigeons(finish(tab)) == ["Pigeon, left: 8", "Pigeon, right: 8"]
}

test "a side that she never went into starts at its first breath" {
  set_time_limit(120s)
  tab = leaving_out_bridge_from_pigeon()
  for label in ["I never went in", "Find another way"] { tab.click(label) }
  wait(2s)
  expect next_breaths(tab, 2) == ["Pigeon, right: Moving", "Pigeon, right: Breath 1 of 8"]
}

test "she keeps her breaths through another reroute on the way back, from either tab" {
  set_time_limit(120s)
  tab = leaving_out_bridge_from_pigeon()
  for label in ["Find another way", "Leave out Butterfly"] { tab.click(label) }
  expect places(tab) == ["In Pigeon, left", "In All fours", "In Pigeon, right"]
  expect tab.is_checked("In All fours")
  tab.click("Find another way")
  open_tab("/").click("Neck")
  wait(2s)
  expect tab.is_visible("No weight on neck") and tab.count(css(".bead.lit")) == 6
  expect next_breaths(tab, 2) == ["Pigeon, right: Moving", "Pigeon, right: Breath 7 of 8"]
}

test "a stretch that's ruled out on the way back has what she finished" {
  set_time_limit(120s)
  tab = leaving_out_bridge_from_pigeon()
  for label in ["Find another way", "Not this pose", "Find another way"] { tab.click(label) }
  expect pigeons(finish(tab)) == ["Pigeon, left: 8", "Pigeon, right: 6 of 8"]
}

test "a stretch that she came out of and declines has what she finished, and a whole stand-in" {
  set_time_limit(120s)
  tab = begin_with(["Tired legs"])
  breathe_until(tab, "Pigeon, left: Breath 3 of 8")
  for label in ["Not this pose", "In Downward dog", "Find another way"] { tab.click(label) }
  expect notices(tab)[0].starts_with("Going on from Downward dog.")
  expect finish(tab)[3..7]
    == ["Downward dog: 5", "Pigeon, left: 2 of 8", "Figure four, left: 8", "Figure four, right: 8"]
}

test "she's led back through the connecting poses, and the second side has all its breaths" {
  set_time_limit(120s)
  tab = begin_with(["Lower back"])
  breathe_until(tab, "Banana, left: Breath 3 of 3")
  for label in ["Leave out Cat and cow", "In All fours", "Find another way"] { tab.click(label) }
  wait(2s)
  expect next_breaths(tab, 10) == [
    "Lying face down: Moving", "Lying face down: Breath 1 of 1",
    "Long stretch: Moving", "Long stretch: Breath 1 of 1",
    "Banana, left: Moving", "Banana, left: Breath 3 of 3",
    "Banana, right: Moving", "Banana, right: Breath 1 of 3",
    "Banana, right: Breath 2 of 3", "Banana, right: Breath 3 of 3",
  ]
}

fn is_asked_what_happened(tab: BrowserTab, place: Str) -> Bool {
  for label in ["Not this pose", place] { tab.click(label) }
  is_asked = tab.is_visible("I came out of it")
  tab.click("Never mind")
  is_asked
}

test "she's asked what happened only after a finished breath, and from an earlier position" {
  tab = begin_with([])
  breathe_until(tab, "Upward reach: Breath 2 of 3")
  expect not is_asked_what_happened(tab, "I haven’t started")
  breathe_until(tab, "Standing side bend, left: Breath 1 of 3")
  expect not is_asked_what_happened(tab, "In Upward reach")
  breathe(1)
  expect is_asked_what_happened(tab, "In Upward reach")
  expect not is_asked_what_happened(tab, "In Standing side bend, left")
}

test "once she has come out, she's asked again only after another finished breath" {
  set_time_limit(120s)
  tab = leaving_out_bridge_from_pigeon()
  tab.click("Find another way")
  expect now(tab) == "Pigeon, right: Moving" and not is_asked_what_happened(tab, "In All fours")
  breathe_until(tab, "Pigeon, right: Breath 7 of 8")
  expect not is_asked_what_happened(tab, "In All fours")
  breathe_until(tab, "Pigeon, right: Breath 8 of 8")
  expect is_asked_what_happened(tab, "In All fours")
}

test "the summary shows a stretch that was cut short" {
  set_time_limit(120s)
  tab = begin_with(["Tired legs"], sound: :chimes, after_breaths: 33)
  tab.click("Not this pose")
  tab.click("Find another way")
  wait(10m)
  expect tab.texts(css(".summary li b"))
    == ["5", "5", "5", "5", "2 of 8", "8", "8", "8", "6", "6", "4", "8"]
  expect tab.is_visible("You held 12 stretches for 70 breaths.") and tab.is_visible("Pigeon, left")
}

test "during a movement, she's taken to be in the pose before it" {
  tab = begin_with(["Tired legs"], sound: :chimes, after_breaths: 30)
  tab.click("Not this pose")
  expect tab.is_visible("Leave out Pigeon?") and tab.is_checked("In Downward dog")
}

test "a later pose, and then its stand-in, can be declined without losing the count" {
  tab = begin_with(["Tired legs"], sound: :chimes, after_breaths: 2)
  tab.click("Leave out Pigeon, right")
  tab.click("Find another way")
  tab.click("Leave out Figure four, left")
  tab.click("Find another way")
  expect notices(tab)[0].contains("Happy baby in place of Figure four.")
  expect now(tab) == "Flamingo, left: Breath 2 of 5"
  expect tab.texts(css(".original")) == ["for Pigeon"]
}

test "the very first pose can be declined" {
  tab = begin_with(["Tired legs"], sound: :chimes)
  tab.click("Not this pose")
  expect tab.is_checked("I haven’t started")
  tab.click("Find another way")
  expect now(tab) == "Low lunge, left: Moving" and tab.is_visible("Begin in")
}

test "the count waits for an answer, and a change of mind changes nothing" {
  tab = begin_with(["Tired legs"], sound: :chimes, after_breaths: 2)
  before = route(tab)
  tab.click("Something’s sore")
  expect tab.is_disabled("Find another way")
  tab.click("Knees")
  wait(1m)
  tab.press("escape")
  breathe(1)
  expect now(tab) == "Flamingo, left: Breath 3 of 5" and route(tab) == before
  tab.click("Something’s sore")
  expect not tab.is_checked("Knees")
}

test "once a joint is marked, the pose that loads it isn't drawn even on the way out" {
  tab = begin_with(["Tired legs"], sound: :chimes, after_breaths: 33)
  pigeon = tab.attribute(css(".stage .trunk path:first-child"), "d")
  tab.click("Something’s sore")
  tab.click("Knees")
  tab.click("Find another way")
  spine = tab.attribute(css(".stage .trunk path:first-child"), "d")
  wait(3s)
  expect spine != pigeon and spine == tab.attribute(css(".stage .trunk path:first-child"), "d")
  expect now(tab) == "Downward dog: Moving" and tab.is_visible("No weight on knees")
  expect tab.count(css(".stage .sore")) == 2
}

test "a joint that's marked midway stays marked, in the session and after it" {
  tab = begin_with(["Tired legs"], sound: :chimes, after_breaths: 2)
  tab.click("Something’s sore")
  tab.click("Wrists")
  tab.click("Find another way")
  tab.click("Something’s sore")
  tab.click(css("[data-joint=wrists] circle:first-child"))
  expect tab.is_checked("Wrists")
    and tab.is_disabled("Wrists")
    and tab.is_disabled("Find another way")
  tab.click("Never mind")
  tab.click("End")
  tab.click("End it")
  expect tab.is_checked("Wrists") and tab.is_visible("Begin")
}

test "a question that's open keeps her marks and her place through another tab's mark" {
  set_time_limit(120s)
  tab = begin_with(["Tired legs"], sound: :chimes, after_breaths: 2)
  tab.click("Something’s sore")
  tab.click("Wrists")
  other = open_tab("/")
  other.click("Knees")
  expect tab.is_checked("Wrists") and tab.is_checked("Knees")
  expect now(tab) == "Mountain: Moving" and tab.is_checked("In Flamingo, left")

  // Clearing a mark doesn't bring its poses back, and the session doesn't bring the mark back.
  other.click("Knees")
  tab.click("Find another way")
  expect tab.is_visible("No weight on knees and wrists")
  expect other.is_checked("Wrists") and not other.is_checked("Knees")
}

test "if another tab rules a stretch out while she's saying that she came out, it keeps its count" {
  set_time_limit(120s)
  tab = leaving_out_bridge_from_pigeon()
  open_tab("/").click("Lower back")
  expect tab.is_checked("In Pigeon, right") and not tab.is_visible("I came out of it")
  tab.click("Find another way")
  expect pigeons(finish(tab)) == ["Pigeon, left: 8", "Pigeon, right: 6 of 8"]
}

test "marking joints that leave no way out says so at once" {
  tab = begin_with(["Tired legs"], sound: :chimes)
  tab.click("Something’s sore")
  for label in ["Knees", "Ankles", "In Flamingo, left"] { tab.click(label) }
  tab.click("Find another way")
  expect tab.has_text(css(".count"), "no listed way here from Flamingo")

  // Flamingo and the squat are named, which leaves downward dog, pigeon and the bridge.
  expect notices(tab)[0].contains(" 3 more changes further on.")
}

test "a reroute fits what's ahead into what's unspent, around the stretch that she stays in" {
  set_time_limit(120s)
  tab = begin_with(["Tired legs"], minutes: 5, after_breaths: 12)
  expect now(tab) == "Pigeon, left: Breath 2 of 5"
  for label in ["Leave out Bridge", "Find another way"] { tab.click(label) }
  expect notices(tab) == [
    "Going on from Pigeon, left. One-knee hug in place of Bridge. Lying leg stretch is left out, for time.",
  ]
  expect ends_after(tab, 48)
  expect sides_together(finish(tab)) == [
    "Deep squat 3", "Downward dog 3", "Pigeon 5", "Butterfly 7", "One-knee hug 4", "Deep rest 7",
  ]
}

test "breaths that she takes back stay spent, and the second side keeps its hold" {
  set_time_limit(120s)
  tab = begin_with(["Tired legs"], minutes: 5, after_breaths: 21)
  expect now(tab) == "Pigeon, right: Breath 3 of 5"
  for label in ["Leave out Bridge", "In All fours", "I never went in", "Find another way"] {
    tab.click(label)
  }

  expect notices(tab)[0].contains("Lying leg stretch is left out, for time.")
  expect holds(tab) == ["Pigeon 5", "Butterfly 7", "One-knee hug 3", "Deep rest 6"]
  wait(2s)
  expect next_breaths(tab, 2) == ["Pigeon, right: Moving", "Pigeon, right: Breath 1 of 5"]
  expect ends_after(tab, 60 - 21 - 2)
}

test "if nothing more can be cut, she's told that it runs over" {
  set_time_limit(120s)
  tab = begin_with(["Tired legs"], minutes: 5, after_breaths: 57)
  expect now(tab) == "Deep rest: Breath 2 of 4"
  for label in ["Something’s sore", "Wrists", "In Bridge", "I came out of it", "Find another way"] {
    tab.click(label)
  }

  expect notices(tab) == ["Going on from Bridge. This runs about 1 minute over."]
  wait(2s)
  expect next_breaths(tab, 2) == ["Lying, knees up: Moving", "Lying, knees up: Breath 1 of 1"]
  tab.click("Something’s sore")
  expect places(tab) == ["In Bridge", "In Lying, knees up", "In Deep rest"]
  for label in places(tab) {
    tab.click(label)
    expect not tab.is_visible("I came out of it")
  }

  tab.click("Never mind")
  expect next_breaths(tab, 2) == ["Deep rest: Moving", "Deep rest: Breath 2 of 4"]
}

test "on a phone, she can reach each of seven places, and the button" {
  set_time_limit(120s)
  (width, height) = each((360, 700), (667, 375))
  tab = begin_with(["Lower back"])
  tab.resize(width, height)
  breathe_until(tab, "Banana, left: Breath 3 of 3")
  for question in ["Leave out Cat and cow", "Something’s sore"] {
    tab.click(question)
    expect places(tab) == [
      "In Upward reach", "In Mountain", "In Tall kneel", "In All fours", "In Lying face down",
      "In Long stretch", "In Banana, left",
    ]
    if question == "Something’s sore" { tab.click("Neck") }
    for label in places(tab) {
      tab.click(label)
      expect tab.is_checked(label) and is_on_screen(tab, label, width, height)
    }

    tab.focus("Find another way")
    expect is_on_screen(tab, "Find another way", width, height)
    tab.click("In All fours")
    for label in ["I came out of it", "I never went in", "Find another way"] {
      expect is_on_screen(tab, label, width, height)
    }

    expect not tab.overflows_horizontally(css("dialog"))
    tab.click("In Banana, left")
    tab.click("Find another way")
  }
}
