// The words that lead her, as the page shows them and the voice says them.
import test_tabs { BrowserTab, css, open_tab }
import ../helpers {
  FakeSpeaker, begin, begin_with, breathe, breathe_until, head_height, notices, now, own_sequence,
}
import ../speaker { Speaker }

with test_tabs

test "the cue on the screen changes sides with the pose" {
  tab = open_tab("/")
  begin(tab)
  breathe(5)
  expect tab.texts(css(".cue")) == ["Reach your right arm overhead, and lean to the left."]
  breathe(4)
  expect tab.texts(css(".cue")) == ["Reach your left arm overhead, and lean to the right."]
}

test "with a sore neck, Puppy stays, and she's told to keep her head off the floor" {
  set_time_limit(120s)
  tab = begin_with(["After the desk", "Neck"])
  breathe_until(tab, "Puppy: Breath 1 of 5")
  expect tab.has_text(css(".cue"), "keep your head off the floor")
}

const resting = "Lie flat, and let the floor take your weight."

test "Deep rest says that there's nothing left to do at the end, and not on the way to Banana" {
  set_time_limit(120s)
  tab = begin_with(["Before sleep"], after_breaths: 65)
  breathe_until(tab, "Deep rest: Breath 1 of 1")
  expect tab.is_visible("Passing through") and tab.texts(css(".cue")) == [resting]
  breathe_until(tab, "Deep rest: Breath 1 of 15")
  expect tab.texts(css(".cue")) == ["Let everything go. There’s nothing left to do."]
}

test "a Deep rest that she holds before another stretch doesn't say that it's the end"
    with Speaker = FakeSpeaker {} {
  set_time_limit(120s)
  tab = begin_with(own_sequence(["Deep rest", "Knee hug"]), sound: :voice)
  expect tab.texts(css(".cue")) == [resting]
  expect Speaker.say.calls.map(call => call.args.words) == ["Begin in: Deep rest. {resting}"]
}

fn movement_into(tab: BrowserTab, pose: Str) -> Text {
  breathe_until(tab, "{pose}: Moving")
  tab.texts(css(".movement")).join("")
}

test "she's told to change sides, and to curl up if her back isn't marked" {
  expect movement_into(begin_with([]), "Standing side bend, right") == "Change sides"
  expect movement_into(begin_with(own_sequence(["Lying, knees up", "Long sit"])), "Long sit")
    == "Curl up to sitting"
}

test "she's told to stay where she is if the pose that she's passing through becomes a stand-in" {
  tab = begin_with(own_sequence(["Upward reach", "Downward dog"]))
  breathe_until(tab, "Forward fold: Breath 1 of 1")
  expect tab.is_visible("Passing through")
  for label in ["Leave out Downward dog", "Find another way"] { tab.click(label) }
  expect notices(tab) == ["Going on from Forward fold. Forward fold in place of Downward dog."]
  expect movement_into(tab, "Forward fold") == "Stay where you are"
  expect tab.texts(css(".instead")) == ["In place of Downward dog"]
}

// The words that lead her halfway through a movement, and whether the figure is already in the
// pose.
fn halfway_into(tab: BrowserTab, pose: Str) -> (Text, Bool) {
  (words, halfway) = (movement_into(tab, pose), head_height(tab))
  breathe(1)
  expect now(tab).starts_with("{pose}: Breath 1 ")
  (words, (head_height(tab) - halfway).abs() < 3.0)
}

test "with a sore back, she lies down and sits up by way of her side, and it isn't drawn" {
  set_time_limit(120s)
  tab = begin_with(["After the desk", "Lower back"])
  expect halfway_into(tab, "Lying, knees up") == ("Lie down by way of your side", true)
  expect halfway_into(tab, "Sitting, knees up") == ("Roll onto your side to sit up", true)
}

test "she rolls down as before, unless she has marked her back on the way" {
  set_time_limit(120s)
  (marks_her_back, led) =
    each((false, ("Roll down slowly", false)), (true, ("Lie down by way of your side", true)))
  tab = begin_with(["Before sleep"])
  breathe_until(tab, "Easy seat: Breath 2 of 5")
  if marks_her_back {
    for label in ["Something’s sore", "Lower back", "Find another way"] { tab.click(label) }
  }

  expect halfway_into(tab, "Lying, knees up") == led
}

test "with a sore back, the voice has her lie down and sit up by way of her side"
    with Speaker = FakeSpeaker {} {
  set_time_limit(120s)
  tab = begin_with(["After the desk", "Lower back"], sound: :voice)
  breathe_until(tab, "Lying, knees up: Moving")
  expect Speaker.say.calls.last()?.args.words == "Lie down by way of your side: Lying, knees up."
  breathe_until(tab, "Sitting, knees up: Moving")
  expect Speaker.say.calls.last()?.args.words == "Roll onto your side to sit up: Sitting, knees up."
}
