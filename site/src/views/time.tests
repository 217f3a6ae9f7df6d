// How a session that's under way keeps to the time that she set.
import test_tabs { open_tab, wait }
import ../helpers {
  begin_with, ends_after, finish, holds, how_long, next_breaths, notices, now, open_with, places,
  route, sides_together,
}

with test_tabs

test "the allowance is fixed at Begin, whatever pace or time is set afterward" {
  tab = open_with(["Tired legs"], minutes: 5)
  planned = holds(tab)
  tab.click("Begin")
  tab.type("Seconds a breath", "10")
  expect holds(tab) == planned and tab.is_visible("10 min left")
  open_tab("/").type(how_long, "20 minutes")
  for label in ["Leave out Deep rest", "Find another way"] { tab.click(label) }
  expect not route(tab).has("Deep rest") and tab.is_visible("10 min left")
}

test "a reroute fits what's ahead into what's unspent, around the stretch that she stays in" {
  set_time_limit(120s)
  tab = begin_with(["Tired legs"], minutes: 5, after_breaths: 12)
  expect now(tab) == "Pigeon, left: Breath 2 of 5"
  for label in ["Leave out Bridge", "Find another way"] { tab.click(label) }
  expect notices(tab) == [
    "Going on from Pigeon, left. One-knee hug in place of Bridge. Lying leg stretch is left out, for time.",
  ]
  expect ends_after(tab, 48)
  expect sides_together(finish(tab)) == [
    "Deep squat 3", "Downward dog 3", "Pigeon 5", "Butterfly 7", "One-knee hug 4", "Deep rest 7",
  ]
}

test "breaths that she takes back stay spent, and the second side keeps its hold" {
  set_time_limit(120s)
  tab = begin_with(["Tired legs"], minutes: 5, after_breaths: 21)
  expect now(tab) == "Pigeon, right: Breath 3 of 5"
  for label in ["Leave out Bridge", "In All fours", "I never went in", "Find another way"] {
    tab.click(label)
  }

  expect notices(tab)[0].contains("Lying leg stretch is left out, for time.")
  expect holds(tab) == ["Pigeon 5", "Butterfly 7", "One-knee hug 3", "Deep rest 6"]
  wait(2s)
  expect next_breaths(tab, 2) == ["Pigeon, right: Moving", "Pigeon, right: Breath 1 of 5"]
  expect ends_after(tab, 60 - 21 - 2)
}

test "if nothing more can be cut, she's told that it runs over" {
  set_time_limit(120s)
  tab = begin_with(["Tired legs"], minutes: 5, after_breaths: 57)
  expect now(tab) == "Deep rest: Breath 2 of 4"
  for label in ["Something’s sore", "Wrists", "In Bridge", "I came out of it", "Find another way"] {
    tab.click(label)
  }

  expect notices(tab) == ["Going on from Bridge. This runs about 1 minute over."]
  wait(2s)
  expect next_breaths(tab, 2) == ["Lying, knees up: Moving", "Lying, knees up: Breath 1 of 1"]
  tab.click("Something’s sore")
  expect places(tab) == ["In Bridge", "In Lying, knees up", "In Deep rest"]
  for label in places(tab) {
    tab.click(label)
    expect not tab.is_visible("I came out of it")
  }

  tab.click("Never mind")
  expect next_breaths(tab, 2) == ["Deep rest: Moving", "Deep rest: Breath 2 of 4"]
}
