import test_tabs { css, wait }
import ../helpers {
  begin_with, breathe, breathe_until, finish, is_on_screen, notices, now, places, route, stretches,
}

with test_tabs

// "Tired legs" moves from downward dog to pigeon after 6 + 2 + 6 + 2 + 6 + 2 + 6 breaths.
test "declining the pose that she's in reroutes from that pose" {
  tab = begin_with(["Tired legs"], sound: :chimes, after_breaths: 33)
  expect now(tab) == "Pigeon, left: Breath 3 of 8"
  tab.click("Not this pose")
  expect tab.is_checked("In Pigeon, left")
  tab.click("Find another way")
  expect now(tab) == "All fours: Moving"
  expect notices(tab) == ["Going on from Pigeon, left. Figure four in place of Pigeon."]
  expect stretches(tab)[..3]
    == ["Figure four, left: 8 breaths", "Figure four, right: 8 breaths", "Butterfly: 8 breaths"]
}

test "she can say that she stayed in the last stretch, and doesn't repeat it" {
  set_time_limit(120s)
  tab = begin_with(["Knees"])
  breathe_until(tab, "Plank: Breath 1 of 1")
  tab.click("Something’s sore")
  expect places(tab) == ["In Forward fold", "In Downward dog", "In Plank"]
  expect tab.is_checked("In Plank")
  for label in ["Wrists", "In Forward fold"] { tab.click(label) }
  expect not tab.is_visible("I came out of it")
  tab.click("Find another way")
  expect notices(tab)[0].starts_with("Going on from Forward fold.")
  wait(1m)
  expect tab.has_text(css(".count"), "no listed way here from Forward fold")
  expect finish(tab).filter(line => line.starts_with("Forward fold")) == ["Forward fold: 5"]
}

test "the summary shows a stretch that was cut short" {
  set_time_limit(120s)
  tab = begin_with(["Tired legs"], sound: :chimes, after_breaths: 33)
  tab.click("Not this pose")
  tab.click("Find another way")
  wait(10m)
  expect tab.texts(css(".summary li b"))
    == ["5", "5", "5", "5", "2 of 8", "8", "8", "8", "6", "6", "4", "8"]
  expect tab.is_visible("You held 12 stretches for 70 breaths.") and tab.is_visible("Pigeon, left")
}

test "during a movement, she's taken to be in the pose before it" {
  tab = begin_with(["Tired legs"], sound: :chimes, after_breaths: 30)
  tab.click("Not this pose")
  expect tab.is_visible("Leave out Pigeon?") and tab.is_checked("In Downward dog")
}

test "she's told that a one-sided pose is left out on either side" {
  (label, title, warning) = each(
    (
      "Leave out Pigeon, right",
      "Leave out Pigeon?",
      "It won’t come up again in this session, on either side.",
    ),
    ("Leave out Bridge", "Leave out Bridge?", "It won’t come up again in this session."),
  )
  tab = begin_with(["Tired legs"], after_breaths: 1)
  expect now(tab) == "Flamingo, left: Breath 1 of 5"
  tab.click(label)
  expect tab.texts(css("dialog h2, dialog p")) == [title, warning]
}

test "a later pose, and then its stand-in, can be declined without losing the count" {
  tab = begin_with(["Tired legs"], sound: :chimes, after_breaths: 2)
  tab.click("Leave out Pigeon, right")
  tab.click("Find another way")
  tab.click("Leave out Figure four, left")
  tab.click("Find another way")
  expect notices(tab)[0].contains("Happy baby in place of Figure four.")
  expect now(tab) == "Flamingo, left: Breath 2 of 5"
  expect tab.texts(css(".original")) == ["for Pigeon"]
}

test "the very first pose can be declined" {
  tab = begin_with(["Tired legs"], sound: :chimes)
  tab.click("Not this pose")
  expect tab.is_checked("I haven’t started")
  tab.click("Find another way")
  expect now(tab) == "Low lunge, left: Moving" and tab.is_visible("Begin in")
}

test "the count waits for an answer, and a change of mind changes nothing" {
  tab = begin_with(["Tired legs"], sound: :chimes, after_breaths: 2)
  before = route(tab)
  tab.click("Something’s sore")
  expect tab.is_disabled("Find another way")
  tab.click("Knees")
  wait(1m)
  tab.press("escape")
  breathe(1)
  expect now(tab) == "Flamingo, left: Breath 3 of 5" and route(tab) == before
  tab.click("Something’s sore")
  expect not tab.is_checked("Knees")
}

test "once a joint is marked, the pose that loads it isn't drawn even on the way out" {
  tab = begin_with(["Tired legs"], sound: :chimes, after_breaths: 33)
  pigeon = tab.attribute(css(".stage .trunk path:first-child"), "d")
  tab.click("Something’s sore")
  tab.click("Knees")
  tab.click("Find another way")
  spine = tab.attribute(css(".stage .trunk path:first-child"), "d")
  wait(3s)
  expect spine != pigeon and spine == tab.attribute(css(".stage .trunk path:first-child"), "d")
  expect now(tab) == "Downward dog: Moving" and tab.is_visible("No weight on knees")
  expect tab.count(css(".stage .sore")) == 2
}

test "a joint that's marked midway stays marked, in the session and after it" {
  tab = begin_with(["Tired legs"], sound: :chimes, after_breaths: 2)
  tab.click("Something’s sore")
  tab.click("Wrists")
  tab.click("Find another way")
  tab.click("Something’s sore")
  tab.click(css("[data-joint=wrists] circle:first-child"))
  expect tab.is_checked("Wrists")
    and tab.is_disabled("Wrists")
    and tab.is_disabled("Find another way")
  tab.click("Never mind")
  tab.click("End")
  tab.click("End it")
  expect tab.is_checked("Wrists") and tab.is_visible("Begin")
}

test "marking joints that leave no way out says so at once" {
  tab = begin_with(["Tired legs"], sound: :chimes)
  tab.click("Something’s sore")
  for label in ["Knees", "Ankles", "In Flamingo, left"] { tab.click(label) }
  tab.click("Find another way")
  expect tab.has_text(css(".count"), "no listed way here from Flamingo")

  // Flamingo and the squat are named, which leaves downward dog, pigeon and the bridge.
  expect notices(tab)[0].contains(" 3 more changes further on.")
}

test "on a phone, she can reach each of seven places, and the button" {
  set_time_limit(120s)
  (width, height) = each((360, 700), (667, 375))
  tab = begin_with(["Lower back"])
  tab.resize(width, height)
  breathe_until(tab, "Banana, left: Breath 3 of 3")
  for question in ["Leave out Cat and cow", "Something’s sore"] {
    tab.click(question)
    expect places(tab) == [
      "In Upward reach", "In Mountain", "In Tall kneel", "In All fours", "In Lying face down",
      "In Long stretch", "In Banana, left",
    ]
    if question == "Something’s sore" { tab.click("Neck") }
    for label in places(tab) {
      tab.click(label)
      expect tab.is_checked(label) and is_on_screen(tab, label, width, height)
    }

    tab.focus("Find another way")
    expect is_on_screen(tab, "Find another way", width, height)
    tab.click("In All fours")
    for label in ["I came out of it", "I never went in", "Find another way"] {
      expect is_on_screen(tab, label, width, height)
    }

    expect not tab.overflows_horizontally(css("dialog"))
    tab.click("In Banana, left")
    tab.click("Find another way")
  }
}
