import test_tabs { open_tab }
import ./helpers

type FakeSpeaker {}

FakeSpeaker is Speaker {
  fn ring(self, _frequency: F64, _volume: F64) {}
  fn say(self, _words: Str) {}
  fn hush(self) {}
}

test "a bell starts each movement, and a low note each breath"
    with test_tabs, Speaker = FakeSpeaker {} {
  tab = open_tab("/")
  helpers.begin(tab)
  helpers.breathe(4)
  expect Speaker.ring.calls.map(call => call.args.frequency) == [440.0, 220.0, 220.0, 220.0, 440.0]
  tab.type("Sound", "Silent")
  helpers.breathe(4)
  expect Speaker.ring.calls.size == 5 and Speaker.say.calls.is_empty()
}

test "the voice gives each pose once, and the new one after a reroute"
    with test_tabs, Speaker = FakeSpeaker {} {
  tab = open_tab("/")
  tab.type("Sound", "Voice")
  helpers.begin(tab)
  tab.click("Pause")
  tab.click("Resume")
  helpers.breathe(4)
  tab.click("Not this pose")
  tab.click("Find another way")
  expect Speaker.say.calls.map(call => call.args.words) == [
    "Begin in: Upward reach. Reach both arms overhead, and grow long through the ribs.",
    "Ease into: Standing side bend, left. Reach your right arm overhead, and lean to the left.",
    "Ease into: Mountain.",
  ]
}
