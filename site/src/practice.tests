import test_tabs { BrowserTab, becomes_true, css, open_blank_tab, open_tab, wait }
import ./helpers {
  Saved, begin_with, breathe, breathe_until, head_height, holds, now, own_sequence, save,
}
import ./rules/sequences { Stretch }

type FakeSpeaker {}

FakeSpeaker is Speaker {
  fn ring(self, _frequency: F64, _volume: F64) {}
  fn say(self, _words: Str) {}
  fn hush(self) {}
}

test "a bell starts each movement, and a low note each breath"
    with test_tabs, Speaker = FakeSpeaker {} {
  tab = open_tab("/")
  helpers.begin(tab)
  breathe(4)
  expect Speaker.ring.calls.map(call => call.args.frequency) == [440.0, 220.0, 220.0, 220.0, 440.0]
  tab.type("Sound", "Silent")
  breathe(4)
  expect Speaker.ring.calls.size == 5 and Speaker.say.calls.is_empty()
}

test "the voice gives each pose once, and the new one after a reroute"
    with test_tabs, Speaker = FakeSpeaker {} {
  tab = begin_with([], sound: :voice)
  tab.click("Pause")
  tab.click("Resume")
  breathe(4)
  tab.click("Not this pose")
  tab.click("Find another way")
  expect Speaker.say.calls.map(call => call.args.words) == [
    "Begin in: Upward reach. Reach both arms overhead, and grow long through the ribs.",
    "Ease into: Standing side bend, left. Reach your right arm overhead, and lean to the left.",
    "Ease into: Mountain.",
  ]
}

test "a reroute that changes only the hold doesn't begin the movement into it again"
    with test_tabs, Speaker = FakeSpeaker {} {
  tab = begin_with(["Tired legs"], minutes: 15, sound: :voice)
  before = holds(tab)[0]
  for label in ["Something’s sore", "In Flamingo, left"] { tab.click(label) }
  open_tab("/").click("Shoulders")
  expect holds(tab)[0] != before
  expect (Speaker.say.calls.size, tab.is_checked("In Flamingo, left")) == (1, true)
  tab.click("Never mind")
  wait(4s)
  expect now(tab).starts_with("Flamingo, left: Breath 1 ")
}

test "a press doesn't sound or restart the breath that's under way, and each extra one is sounded"
    with test_tabs, Speaker = FakeSpeaker {} {
  tab = open_tab("/")
  helpers.begin(tab)
  wait(17s)
  tab.click("Stay longer")
  expect now(tab) == "Upward reach: Breath 3 of 5" and tab.is_visible("Breathe out")
  expect Speaker.ring.calls.size == 4
  wait(3s)
  expect now(tab) == "Upward reach: Breath 4 of 5"
  breathe(2)
  expect Speaker.ring.calls[4..].map(call => call.args.frequency) == [220.0, 220.0, 440.0]
}

test "with a sore back, the voice has her lie down and sit up by way of her side"
    with test_tabs, Speaker = FakeSpeaker {} {
  set_time_limit(120s)
  tab = begin_with(["After the desk", "Lower back"], sound: :voice)
  breathe_until(tab, "Lying, knees up: Moving")
  expect Speaker.say.calls.last()?.args.words == "Lie down by way of your side: Lying, knees up."
  breathe_until(tab, "Sitting, knees up: Moving")
  expect Speaker.say.calls.last()?.args.words == "Roll onto your side to sit up: Sitting, knees up."
}

test "if another tab marks her back while she's rolling down, she's led again by way of her side"
    with test_tabs, Speaker = FakeSpeaker {} {
  tab = begin_with(own_sequence(["Long sit", "Lying, knees up"]), sound: :voice)
  breathe_until(tab, "Lying, knees up: Moving")
  open_tab("/").click("Lower back")
  expect Speaker.say.calls[1..].map(call => "{call.args.words.cut(':').0}")
    == ["Roll down slowly", "Lie down by way of your side"]
  wait(4s)
  expect now(tab) == "Lying, knees up: Moving"
}

fn late_in_the_movement_to_low_lunge() -> BrowserTab {
  tab = begin_with([], sound: :voice, after_breaths: 19)
  tab.set_frame_rate(10)
  expect becomes_true(5s, () => now(tab) == "Low lunge, left: Moving")
  wait(4.5s)
  tab
}

test "if she's still in the pose before, the movement is led from its beginning"
    with test_tabs, Speaker = FakeSpeaker {} {
  set_time_limit(120s)
  tab = late_in_the_movement_to_low_lunge()
  (rings, said) = (Speaker.ring.calls.size, Speaker.say.calls.size)
  tab.click("Leave out Cobra")
  expect tab.is_checked("In Forward fold") and head_height(tab) > 80.0
  tab.click("Find another way")
  expect head_height(tab) < 30.0
  expect Speaker.ring.calls[rings..].map(call => call.args.frequency) == [440.0]
  expect Speaker.say.calls[said..].map(call => call.args.words) == [
    "Step back and lower the knee: Low lunge, left. With your left foot forward, sink your hips and reach up.",
  ]
  wait(4s)
  expect now(tab) == "Low lunge, left: Moving"
  wait(2s)
  expect now(tab) == "Low lunge, left: Breath 1 of 5"
}

test "a change of mind, or another tab's mark, lets the same movement carry on"
    with test_tabs, Speaker = FakeSpeaker {} {
  set_time_limit(120s)
  tab = late_in_the_movement_to_low_lunge()
  (rings, said) = (Speaker.ring.calls.size, Speaker.say.calls.size)
  if each(true, false) {
    for label in ["Leave out Cobra", "Never mind"] { tab.click(label) }
  } else {
    open_tab("/").click("Wrists")
  }

  wait(1s)
  expect now(tab) == "Low lunge, left: Breath 1 of 5" and Speaker.say.calls.size == said
  expect Speaker.ring.calls[rings..].map(call => call.args.frequency) == [220.0]
}

test "from any earlier place, at any breath, she has a bell, the voice and a whole breath to move"
    with test_tabs, Speaker = FakeSpeaker {} {
  set_time_limit(120s)
  tab = open_blank_tab()
  own = [Pose.forward_fold, :cat_cow].map(pose => Stretch { pose, breaths: 2 })
  save(tab, Saved { sequence: "own", own, sound: "voice" })
  tab.visit("/")
  tab.set_frame_rate(10)
  tab.click("Begin")

  // With Downward dog between them, there are eight breaths. Only the elbows change the route.
  wait(5s * each(0..8) + 4.5s)
  for label in ["Something’s sore", each("Neck", "Elbows")] { tab.click(label) }
  places = tab.texts(css("label:has([name=place])"))
  tab.click(each(places[..places.size - 1].list()))
  (rings, said) = (Speaker.ring.calls.size, Speaker.say.calls.size)
  tab.click("Find another way")
  wait(4.9s)
  expect tab.is_visible("Moving") and Speaker.say.calls.size == said + 1
  wait(400ms)
  expect not tab.is_visible("Moving")
  expect Speaker.ring.calls[rings..].map(call => call.args.frequency) == [440.0, 220.0]
}

const resting = "Lie flat, and let the floor take your weight."

test "Deep rest says that there's nothing left to do at the end, and not on the way to Banana"
    with test_tabs {
  set_time_limit(120s)
  tab = begin_with(["Before sleep"], after_breaths: 65)
  breathe_until(tab, "Deep rest: Breath 1 of 1")
  expect tab.is_visible("Passing through") and tab.texts(css(".cue")) == [resting]
  breathe_until(tab, "Deep rest: Breath 1 of 15")
  expect tab.texts(css(".cue")) == ["Let everything go. There’s nothing left to do."]
}

test "a Deep rest that she holds before another stretch doesn't say that it's the end"
    with test_tabs, Speaker = FakeSpeaker {} {
  set_time_limit(120s)
  tab = begin_with(own_sequence(["Deep rest", "Knee hug"]), sound: :voice)
  expect tab.texts(css(".cue")) == [resting]
  expect Speaker.say.calls.map(call => call.args.words) == ["Begin in: Deep rest. {resting}"]
}
