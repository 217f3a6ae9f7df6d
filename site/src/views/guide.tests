import test_tabs { BrowserTab, css, open_tab, wait }
import ../helpers {
  begin, begin_with, breathe, breathe_until, ends_after, finish, head, head_height, holds, how_long,
  is_on_screen, notice_box, notices, now, open_with, own_sequence, route, sides_together, stretches,
}

with test_tabs

fn moon_radius(tab: BrowserTab) -> F64 {
  tab.attribute(css(".stage .moon"), "r")?.to_float() else panic("no moon")
}

test "a session counts the same breaths on each side" {
  tab = open_tab("/")
  begin(tab)
  var seen = List<Text>()
  for _ in 0..13 {
    seen.push(now(tab))
    breathe(1)
  }

  counts = ["Moving", "Breath 1 of 3", "Breath 2 of 3", "Breath 3 of 3"]
  poses = ["Upward reach", "Standing side bend, left", "Standing side bend, right"]
  expect seen
    == poses.flat_map(pose => counts.map(count => "{pose}: {count}")) + ["Mountain: Moving"]
}

test "the cue on the screen changes sides with the pose" {
  tab = open_tab("/")
  begin(tab)
  breathe(5)
  expect tab.texts(css(".cue")) == ["Reach your right arm overhead, and lean to the left."]
  breathe(4)
  expect tab.texts(css(".cue")) == ["Reach your left arm overhead, and lean to the right."]
}

test "a breath goes in and then out, and lights a bead" {
  tab = open_tab("/")
  begin(tab)
  breathe(2)
  expect tab.is_visible("Breathe in") and moon_radius(tab) > 88.0
  expect tab.count(css(".bead")) == 3 and tab.count(css(".bead.lit")) == 2
  wait(2s)
  expect tab.is_visible("Breathe out")
}

test "a slower pace makes a longer breath" {
  tab = open_tab("/")
  tab.type("Seconds a breath", "10")
  begin(tab)
  wait(20s)
  expect now(tab) == "Upward reach: Breath 2 of 3"
}

test "the allowance is fixed at Begin, whatever pace or time is set afterward" {
  tab = open_with(["Tired legs"], minutes: 5)
  planned = holds(tab)
  tab.click("Begin")
  tab.type("Seconds a breath", "10")
  expect holds(tab) == planned and tab.is_visible("10 min left")
  open_tab("/").type(how_long, "20 minutes")
  for label in ["Leave out Deep rest", "Find another way"] { tab.click(label) }
  expect not route(tab).has("Deep rest") and tab.is_visible("10 min left")
}

test "the figure moves through the transition that the words describe" {
  tab = open_tab("/")
  begin(tab)
  breathe(13)
  expect now(tab) == "Mountain: Breath 1 of 1" and head_height(tab) > 135.0
  wait(4s)
  expect tab.is_visible("Fold forward") and head_height(tab) > 125.0
  wait(2s)
  expect tab.is_visible("Fold forward") and 50.0 < head_height(tab) < 125.0
  wait(4s)
  expect now(tab) == "Forward fold: Breath 1 of 5" and head_height(tab) < 30.0
}

test "pausing stops the count, and so does hiding the page" {
  tab = open_tab("/")
  begin(tab)
  breathe(1)
  tab.click("Pause")
  wait(1m)
  expect now(tab) == "Upward reach: Breath 1 of 3" and tab.is_visible("Paused")
  tab.click("Resume")
  breathe(1)
  tab.hide()
  wait(1m)
  tab.show()
  wait(1m)
  expect now(tab) == "Upward reach: Breath 2 of 3" and tab.is_visible("Resume")
}

test "where there's no transition, the session says so and waits" {
  tab = open_tab("/")
  tab.click("Wrists")
  tab.click("Knees")
  begin(tab)
  wait(10m)
  expect tab.texts(css(".movement")) == ["No listed transition"]
  expect tab.has_text(css(".count"), "no listed way here from Forward fold")
  tab.click("I’m there")
  expect now(tab) == "One-knee hug, left: Breath 1 of 5" and tab.is_visible("In place of Low lunge")
  expect not route(tab).has("No listed transition")
}

test "a whole session follows its plan, takes as long as it said and adds up its breaths" {
  set_time_limit(120s)
  tab = open_tab("/")
  tab.click("Before sleep")
  planned = route(tab)
  begin(tab)
  var followed = List<Text>()
  for breath in 0..96 {
    if breath == 60 { expect tab.is_visible("3 min left") }
    if tab.is_visible("Moving") { followed.extend(tab.texts(css("h1"))) }
    breathe(1)
  }

  expect followed == planned
  expect tab.is_visible("You held 10 stretches for 66 breaths.")
  expect tab.texts(css("li b")) == ["5", "8", "5", "5", "6", "6", "6", "5", "5", "15"]
  tab.click("Done")
  begin(tab)
  expect now(tab) == "Easy seat: Moving"
}

test "choosing another sequence in a second tab doesn't disturb a session" {
  tab = open_tab("/")
  begin(tab)
  open_tab("/").click("Tired legs")
  expect tab.is_visible("Evening unwind") and now(tab) == "Upward reach: Moving"
}

test "a joint that's marked in a second tab is spared in the session that's under way" {
  tab = open_tab("/")
  tab.click("Tired legs")
  begin(tab)
  breathe(26)
  expect now(tab) == "Downward dog: Breath 2 of 5"
  tab.hide()
  open_tab("/").click("Wrists")
  tab.show()
  expect now(tab) == "Forward fold: Moving" and tab.is_visible("No weight on wrists")
  expect notices(tab)[0].contains("Forward fold in place of Downward dog.")
  expect not route(tab).has("Pigeon, left") and tab.is_visible("Resume")
}

test "the figure faces her, so it leans to its left on the right of the picture" {
  tab = open_tab("/")
  begin(tab)
  breathe(5)
  expect now(tab) == "Standing side bend, left: Breath 1 of 3" and head(tab, ".stage").0 > 15.0
  expect head(tab, ".stop:nth-child(1)").0 > 15.0 and head(tab, ".stop:nth-child(2)").0 < -15.0
  breathe(4)
  expect head(tab, ".stage").0 < -15.0
}

// "Evening unwind" reaches breath 2 of 5 in Forward fold after 16 breaths.
fn after_a_press_in_forward_fold() -> BrowserTab {
  tab = begin_with([], after_breaths: 16)
  expect now(tab) == "Forward fold: Breath 2 of 5"
  tab.click("Stay longer")
  tab
}

test "each press adds two breaths, for this session only" {
  set_time_limit(120s)
  tab = after_a_press_in_forward_fold()
  expect now(tab) == "Forward fold: Breath 2 of 7" and notices(tab) == []
  expect tab.count(css(".bead")) == 7 and stretches(tab)[0] == "Forward fold: 7 breaths"
  breathe(5)
  expect now(tab) == "Forward fold: Breath 7 of 7" and tab.is_visible("7 min left")
  tab.click("Stay longer")
  expect now(tab) == "Forward fold: Breath 7 of 9"
  expect ends_after(tab, 105 - 21)
  expect sides_together(finish(tab)) == [
    "Upward reach 3", "Standing side bend 3", "Forward fold 9", "Low lunge 5", "Cat and cow 6",
    "Cobra 4", "Child’s pose 6", "Seated fold 6", "Lying twist 6", "Deep rest 10",
  ]
  tab.click("Done")
  expect holds(tab).has("Forward fold 5")
}

test "she can stay longer while paused, but not in a movement or a connecting pose" {
  tab = begin_with([])
  expect now(tab) == "Upward reach: Moving" and tab.is_disabled("Stay longer")
  breathe(1)
  for label in ["Pause", "Stay longer"] { tab.click(label) }
  wait(1m)
  expect now(tab) == "Upward reach: Breath 1 of 5" and tab.is_visible("Paused")
  tab.click("Resume")
  breathe_until(tab, "Mountain: Breath 1 of 1")
  expect tab.is_visible("Passing through") and tab.is_disabled("Stay longer")
}

test "a press on the left side lengthens the right too, where the button is disabled" {
  tab = begin_with([])
  breathe_until(tab, "Standing side bend, left: Breath 3 of 3")
  tab.click("Stay longer")
  expect holds(tab)[..2] == ["Standing side bend 5", "Forward fold 5"]
  breathe(4)
  expect now(tab) == "Standing side bend, right: Breath 1 of 5" and tab.is_disabled("Stay longer")
}

test "a hold grows to 30, and then the button is disabled" {
  set_time_limit(120s)
  tab = begin_with(own_sequence(["Butterfly"], breaths: 27), after_breaths: 1)
  tab.click("Stay longer")
  expect now(tab) == "Butterfly: Breath 1 of 29" and tab.is_visible("3 min left")
  tab.click("Stay longer")
  expect now(tab) == "Butterfly: Breath 1 of 30" and tab.is_disabled("Stay longer")
  tab.press("space")
  expect tab.is_visible("Paused")
}

test "a hold may pass three times as written" {
  set_time_limit(120s)
  tab = begin_with(own_sequence(["Butterfly"], breaths: 1), minutes: 3, after_breaths: 1)
  expect now(tab) == "Butterfly: Breath 1 of 3"
  tab.click("Stay longer")
  expect now(tab) == "Butterfly: Breath 1 of 5"
}

test "the time left allows for the longer hold" {
  set_time_limit(120s)
  tab = begin_with(own_sequence(["Butterfly"], breaths: 12), after_breaths: 1)
  expect tab.is_visible("1 min left")
  tab.click("Stay longer")
  expect tab.is_visible("2 min left")
}

test "with a time set, later holds make room, and there's no notice" {
  set_time_limit(120s)
  tab = begin_with([], minutes: 15, after_breaths: 95)
  expect now(tab) == "Child’s pose: Breath 1 of 13"
  tab.click("Stay longer")
  expect notices(tab) == []
  expect ends_after(tab, 180 - 95)
  expect sides_together(finish(tab)).last_items(4)
    == ["Child’s pose 15", "Seated fold 12", "Lying twist 12", "Deep rest 20"]
}

test "she's led back to the longer hold if she came out" {
  tab = after_a_press_in_forward_fold()
  breathe_until(tab, "Forward fold: Breath 6 of 7")
  for label in [
    "Something’s sore", "Wrists", "In Mountain", "I came out of it", "Find another way",
  ] {
    tab.click(label)
  }

  expect now(tab) == "Forward fold: Moving"
  wait(7s)
  expect now(tab) == "Forward fold: Breath 6 of 7"
}

test "a longer hold outlasts never having gone in, and another tab's mark on the way back" {
  set_time_limit(120s)
  tab = begin_with(["Tired legs"], minutes: 5)
  breathe_until(tab, "Butterfly: Breath 2 of 4")
  for label in [
    "Stay longer", "Leave out Bridge", "In Pigeon, right", "I never went in", "Find another way",
  ] {
    tab.click(label)
  }

  expect tab.is_disabled("Stay longer")
  open_tab("/").click("Neck")
  expect tab.is_visible("No weight on neck") and finish(tab).has("Butterfly: 6")
}

test "a stand-in doesn't inherit the extra breaths" {
  set_time_limit(120s)
  tab = after_a_press_in_forward_fold()
  breathe_until(tab, "Forward fold: Breath 6 of 7")
  for label in ["Not this pose", "In Forward fold", "Find another way"] { tab.click(label) }
  expect holds(tab)[0] == "Downward dog 5" and tab.is_visible("for Forward fold")
  expect finish(tab)[3..5] == ["Forward fold: 5 of 7", "Downward dog: 5"]
}

test "on a phone, all four buttons show, and the space bar pauses after a press" {
  set_time_limit(120s)
  (width, height) = each((360, 700), (667, 375))
  tab = begin_with([])
  tab.resize(width, height)
  breathe(16)
  for label in ["Pause", "Stay longer", "Not this pose", "Something’s sore"] {
    expect is_on_screen(tab, label, width, height)
  }

  tab.click("Stay longer")
  tab.press("space")
  expect tab.is_visible("Paused") and now(tab) == "Forward fold: Breath 2 of 7"
}

test "the space bar still pauses if she clicks the button while it's disabled" {
  set_time_limit(120s)
  tab = begin_with([])
  expect tab.is_disabled("Stay longer")
  tab.point_at(css(".stay"), 20.0, 20.0)
  tab.pointer_down()
  tab.pointer_up()
  tab.press("space")
  expect tab.is_visible("Paused") and stretches(tab)[0] == "Upward reach: 3 breaths"
}

test "the button stays beside the main one, whatever that says" {
  set_time_limit(120s)
  tab = begin_with(["Wrists", "Knees"])
  tab.resize(each(360, 1280), 700)
  (main, box) = (tab.bounding_box("Pause"), tab.bounding_box("Stay longer"))
  expect box.y == main.y and box.x > main.x
  breathe(1)
  tab.click("Pause")
  expect tab.bounding_box("Stay longer") == box
  tab.click("Resume")
  wait(2m)
  at_gap = tab.bounding_box("Stay longer")
  expect (at_gap.x, at_gap.y) == (box.x, tab.bounding_box("I’m there").y)
  expect tab.is_disabled("Stay longer")
}

// The words that lead her halfway through a movement, and whether the figure is already in the
// pose.
fn halfway_into(tab: BrowserTab, pose: Str) -> (Text, Bool) {
  breathe_until(tab, "{pose}: Moving")
  (words, halfway) = (tab.texts(css(".movement"))[0], head_height(tab))
  breathe(1)
  expect now(tab).starts_with("{pose}: Breath 1 ")
  (words, (head_height(tab) - halfway).abs() < 3.0)
}

test "with a sore back, she lies down and sits up by way of her side, and it isn't drawn" {
  set_time_limit(120s)
  tab = begin_with(["After the desk", "Lower back"])
  expect halfway_into(tab, "Lying, knees up") == ("Lie down by way of your side", true)
  expect halfway_into(tab, "Sitting, knees up") == ("Roll onto your side to sit up", true)
}

test "she rolls down as before, unless she has marked her back on the way" {
  set_time_limit(120s)
  (marks_her_back, led) =
    each((false, ("Roll down slowly", false)), (true, ("Lie down by way of your side", true)))
  tab = begin_with(["Before sleep"])
  breathe_until(tab, "Easy seat: Breath 2 of 5")
  if marks_her_back {
    for label in ["Something’s sore", "Lower back", "Find another way"] { tab.click(label) }
  }

  expect halfway_into(tab, "Lying, knees up") == led
}

test "the preview draws her rolling down only if her back isn't marked" {
  tab = open_with(own_sequence(["Long sit", "Lying, knees up"]))
  tab.set_frame_rate(10)

  // Each pose has two seconds, and the movement into it takes the first 1.3 of them.
  wait(2.8s)
  expect tab.texts(css("figcaption")) == ["Lying, knees up"] and head_height(tab) > 25.0
  tab.click("Lower back")
  expect head_height(tab) < 15.0 and tab.texts(css("figcaption")) == ["Lying, knees up"]
}

// Whether one press of the space bar pauses the session, and a second lets it go on.
fn space_bar_works(tab: BrowserTab) -> Bool {
  tab.press("space")
  has_paused = tab.is_visible("Paused")
  tab.press("space")
  has_paused and tab.is_visible("Pause") and tab.count(css("dialog, select:open")) == 0
}

test "the space bar pauses after she clicks the figure or the name, or sets the pace or the sound" {
  set_time_limit(120s)
  tab = begin_with([], after_breaths: 1)
  tab.click(css(".stage"))
  expect space_bar_works(tab)
  tab.click(css("h1"))
  expect space_bar_works(tab)
  tab.point_at("Seconds a breath", 30.0, 8.0)
  tab.pointer_down()
  tab.point_at("Seconds a breath", 400.0, 8.0)
  tab.pointer_up()
  expect tab.is_visible("10 seconds a breath") and space_bar_works(tab)
  tab.type("Sound", "Chimes")
  expect tab.is_focused("Sound") and space_bar_works(tab)
}

test "a button that she tabs to keeps the space bar" {
  tab = begin_with([], after_breaths: 1)
  for key in ["tab", "tab", "space"] { tab.press(key) }
  expect tab.is_visible("Leave out Upward reach?")
  tab.click("Never mind")
  expect not tab.is_visible("Paused") and tab.is_visible("Pause")
}

test "wherever on the screen she last clicked, the space bar pauses, even if she had been tabbing" {
  set_time_limit(120s)
  tab = begin_with([])
  tab.resize(800, 600)
  breathe(1)
  row = each(0..10)
  for column in 0..10 {
    tab.press("tab")
    tab.point_at(css(".guide"), F64(column * 80 + 40), F64(row * 60 + 30))
    tab.pointer_down()
    tab.pointer_up()

    // The click may have opened a question or the list of sounds, or paused the session.
    tab.press("escape")
    if tab.is_visible("Paused") { tab.press("space") }
    expect (column, space_bar_works(tab)) == (column, true)
  }
}

test "each control that she tabs to keeps what the space bar does there" {
  set_time_limit(120s)
  (control, shown) = each(
    ("End", css("dialog")),
    ("Pause", "Paused"),
    ("Stay longer", "Breath 1 of 5"),
    ("Not this pose", css("dialog")),
    ("Something’s sore", css("dialog")),
    ("Leave out Cobra", css("dialog")),
    ("Sound", css("select:open")),
  )
  tab = begin_with([], after_breaths: 1)
  tab.click(css("h1"))
  while not tab.is_focused(control) {
    tab.press(if control == "End" { "shift+tab" } else { "tab" })
  }

  tab.press("space")
  expect tab.is_visible(shown) and tab.is_visible("Paused") == (control == "Pause")
}

test "the space bar pauses after a click on a notice, and once the control that she tabbed to is gone" {
  set_time_limit(120s)
  tab = begin_with([], after_breaths: 1)
  open_tab("/").click("Wrists")
  for target in [css("{notice_box} span"), "Dismiss"] {
    tab.click(target)
    expect space_bar_works(tab)
  }

  while not tab.is_focused("Leave out Standing side bend, left") { tab.press("tab") }
  breathe(3)
  expect now(tab) == "Standing side bend, left: Moving" and space_bar_works(tab)
}

test "the space bar crosses a gap, acts once if it's held, and does nothing behind a question" {
  set_time_limit(120s)
  tab = begin_with(["Wrists", "Knees"])
  wait(2m)
  tab.click(css("h1"))
  tab.key_down("space")
  tab.key_repeat("space")
  tab.key_up("space")
  expect now(tab) == "One-knee hug, left: Breath 1 of 5" and not tab.is_visible("Paused")
  for target in ["Something’s sore", css("dialog h2")] { tab.click(target) }
  tab.press("space")
  tab.click("Never mind")
  expect not tab.is_visible("Paused")
}

test "after tabbing to Stay longer, the space bar presses it each time, until it's disabled" {
  set_time_limit(120s)
  tab = begin_with(own_sequence(["Butterfly"], breaths: 27), after_breaths: 1)
  for key in ["tab", "space", "space"] { tab.press(key) }
  expect now(tab) == "Butterfly: Breath 1 of 30" and not tab.is_visible("Paused")
  wait(1s)
  expect space_bar_works(tab)
}

test "after tabbing to the pace, the arrows set it and the space bar pauses" {
  set_time_limit(120s)
  tab = begin_with([])
  while not tab.is_focused("Seconds a breath") { tab.press("tab") }
  tab.press("right")
  expect tab.is_visible("6 seconds a breath") and space_bar_works(tab)
}
