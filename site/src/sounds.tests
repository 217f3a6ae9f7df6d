import test_tabs { open_tab, wait }
import ./helpers { FakeSpeaker, begin, begin_with, breathe, finish, now }

with test_tabs, Speaker = FakeSpeaker {}

test "a bell starts each movement, and a low note each breath" {
  tab = open_tab("/")
  begin(tab)
  breathe(4)
  expect Speaker.ring.calls.map(call => call.args.frequency) == [440.0, 220.0, 220.0, 220.0, 440.0]
  tab.type("Sound", "Silent")
  breathe(4)
  expect Speaker.ring.calls.size == 5 and Speaker.say.calls.is_empty()
}

test "the voice gives each pose once, and the new one after a reroute" {
  tab = begin_with([], sound: :voice)
  tab.click("Pause")
  tab.click("Resume")
  breathe(4)
  tab.click("Not this pose")
  tab.click("Find another way")
  expect Speaker.say.calls.map(call => call.args.words) == [
    "Begin in: Upward reach. Reach both arms overhead, and grow long through the ribs.",
    "Ease into: Standing side bend, left. Reach your right arm overhead, and lean to the left.",
    "Ease into: Mountain.",
  ]
}

test "a press doesn't sound or restart the breath that's under way, and each extra one is sounded" {
  tab = open_tab("/")
  begin(tab)
  wait(17s)
  tab.click("Stay longer")
  expect now(tab) == "Upward reach: Breath 3 of 5" and tab.is_visible("Breathe out")
  expect Speaker.ring.calls.size == 4
  wait(3s)
  expect now(tab) == "Upward reach: Breath 4 of 5"
  breathe(2)
  expect Speaker.ring.calls[4..].map(call => call.args.frequency) == [220.0, 220.0, 440.0]
}

fn said() -> List<Text> { Speaker.say.calls.map(call => call.args.words) }

test "the voice speaks at a gap and at the end, but not for I’m there or Resume" {
  set_time_limit(120s)
  tab = begin_with(["Wrists", "Knees"], sound: :voice)
  wait(2m)
  at_gap = said()
  expect at_gap.last()
    == "No listed transition: One-knee hug, left. Find your own way, and press the button when you’re there."
  tab.click("I’m there")
  hushes = Speaker.hush.calls.size
  tab.click("Pause")
  expect Speaker.hush.calls.size == hushes + 1
  tab.click("Resume")
  wait(1s)
  expect said() == at_gap
  _ = finish(tab)
  expect Speaker.ring.calls.last()?.args.frequency == 440.0
  expect said().last() == "That’s all for tonight."
}
