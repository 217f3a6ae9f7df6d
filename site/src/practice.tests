// The clock: its pace, its pauses, and when a movement begins again.
import test_tabs { BrowserTab, becomes_true, css, open_blank_tab, open_tab, wait }
import ./helpers {
  FakeSpeaker, Saved, begin_with, breathe, breathe_until, head_height, holds, now, own_sequence,
  places, save,
}
import ./rules/poses { Pose }
import ./rules/sequences { Stretch }
import ./speaker { Speaker }

with test_tabs

test "a slower pace makes a longer breath" {
  tab = open_tab("/")
  tab.type("Seconds a breath", "10")
  helpers.begin(tab)
  wait(20s)
  expect now(tab) == "Upward reach: Breath 2 of 3"
}

test "pausing stops the count, and so does hiding the page" {
  tab = open_tab("/")
  helpers.begin(tab)
  breathe(1)
  tab.click("Pause")
  wait(1m)
  expect now(tab) == "Upward reach: Breath 1 of 3" and tab.is_visible("Paused")
  tab.click("Resume")
  breathe(1)
  tab.hide()
  wait(1m)
  tab.show()
  wait(1m)
  expect now(tab) == "Upward reach: Breath 2 of 3" and tab.is_visible("Resume")
}

test "if she hides the page at a gap, saying that she's there sets the count going" {
  set_time_limit(120s)
  tab = begin_with(["Wrists", "Knees"])
  wait(2m)
  tab.hide()
  tab.show()
  expect tab.texts(css("#main-button")) == ["I’m there"]
  tab.click("I’m there")
  expect now(tab) == "One-knee hug, left: Breath 1 of 5"
  wait(6s)
  expect now(tab) == "One-knee hug, left: Breath 2 of 5" and tab.is_visible("Pause")
}

test "a reroute that changes only the hold doesn't begin the movement into it again"
    with Speaker = FakeSpeaker {} {
  tab = begin_with(["Tired legs"], minutes: 15, sound: :voice)
  before = holds(tab)[0]
  for label in ["Something’s sore", "In Flamingo, left"] { tab.click(label) }
  open_tab("/").click("Shoulders")
  expect holds(tab)[0] != before
  expect (Speaker.say.calls.size, tab.is_checked("In Flamingo, left")) == (1, true)
  tab.click("Never mind")
  wait(4s)
  expect now(tab).starts_with("Flamingo, left: Breath 1 ")
}

test "if another tab marks her back while she's rolling down, she's led again by way of her side"
    with Speaker = FakeSpeaker {} {
  tab = begin_with(own_sequence(["Long sit", "Lying, knees up"]), sound: :voice)
  breathe_until(tab, "Lying, knees up: Moving")
  open_tab("/").click("Lower back")
  expect Speaker.say.calls[1..].map(call => "{call.args.words.cut(':').0}")
    == ["Roll down slowly", "Lie down by way of your side"]
  wait(4s)
  expect now(tab) == "Lying, knees up: Moving"
}

fn late_in_the_movement_to_low_lunge() -> BrowserTab {
  tab = begin_with([], sound: :voice, after_breaths: 19)
  tab.set_frame_rate(10)
  expect becomes_true(5s, () => now(tab) == "Low lunge, left: Moving")
  wait(4.5s)
  tab
}

test "if she's still in the pose before, the movement is led from its beginning"
    with Speaker = FakeSpeaker {} {
  set_time_limit(120s)
  tab = late_in_the_movement_to_low_lunge()
  (rings, said) = (Speaker.ring.calls.size, Speaker.say.calls.size)
  tab.click("Leave out Cobra")
  expect tab.is_checked("In Forward fold") and head_height(tab) > 80.0
  tab.click("Find another way")
  expect head_height(tab) < 30.0
  expect Speaker.ring.calls[rings..].map(call => call.args.frequency) == [440.0]
  expect Speaker.say.calls[said..].map(call => call.args.words) == [
    "Step back and lower the knee: Low lunge, left. With your left foot forward, sink your hips and reach up.",
  ]
  wait(4s)
  expect now(tab) == "Low lunge, left: Moving"
  wait(2s)
  expect now(tab) == "Low lunge, left: Breath 1 of 5"
}

test "a change of mind, or another tab's mark, lets the same movement carry on"
    with Speaker = FakeSpeaker {} {
  set_time_limit(120s)
  tab = late_in_the_movement_to_low_lunge()
  (rings, said) = (Speaker.ring.calls.size, Speaker.say.calls.size)
  if each(true, false) {
    for label in ["Leave out Cobra", "Never mind"] { tab.click(label) }
  } else {
    open_tab("/").click("Wrists")
  }

  wait(1s)
  expect now(tab) == "Low lunge, left: Breath 1 of 5" and Speaker.say.calls.size == said
  expect Speaker.ring.calls[rings..].map(call => call.args.frequency) == [220.0]
}

test "from any earlier place, at any breath, she has a bell, the voice and a whole breath to move"
    with Speaker = FakeSpeaker {} {
  set_time_limit(120s)
  tab = open_blank_tab()
  own = [Pose.forward_fold, :cat_cow].map(pose => Stretch { pose, breaths: 2 })
  save(tab, Saved { sequence: "own", own, sound: "voice" })
  tab.visit("/")
  tab.set_frame_rate(10)
  tab.click("Begin")

  // With Downward dog between them, there are eight breaths. Only the elbows change the route.
  wait(5s * each(0..8) + 4.5s)
  for label in ["Something’s sore", each("Neck", "Elbows")] { tab.click(label) }
  offered = places(tab)
  tab.click(each(offered[..offered.size - 1].list()))
  (rings, said) = (Speaker.ring.calls.size, Speaker.say.calls.size)
  tab.click("Find another way")
  wait(4.9s)
  expect tab.is_visible("Moving") and Speaker.say.calls.size == said + 1
  wait(400ms)
  expect not tab.is_visible("Moving")
  expect Speaker.ring.calls[rings..].map(call => call.args.frequency) == [440.0, 220.0]
}
