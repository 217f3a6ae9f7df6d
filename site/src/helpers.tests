// What the page's tests share.
import json { Json }
import test_tabs { BrowserTab, css, open_tab, wait }
import ./choices { Sound }
import ./rules/poses { Joint }
import ./rules/sequences { Stretch }
import ./speaker { Speaker }

pub const how_long = "How long have you got?"

// Opens the page, sets the sound and her time, and then clicks each of these labels. It's silent
// unless a test asks, since a real chime needs Chromium, which is much slower.
pub fn open_with(clicks: [Text], minutes: Int? = none, sound: Sound = :silent) -> BrowserTab {
  tab = open_tab("/")
  tab.type("Sound", sound.label)
  if minutes is some(free) { tab.type(how_long, "{free} minutes") }
  for label in clicks { tab.click(label) }
  tab
}

// Does the same, begins the session and follows it for some breaths.
pub fn begin_with(
  clicks: [Text],
  minutes: Int? = none,
  sound: Sound = :silent,
  after_breaths: Int = 0,
) -> BrowserTab {
  tab = open_with(clicks, minutes: minutes, sound: sound)
  begin(tab)
  breathe(after_breaths)
  tab
}

// The clicks that add these poses to her own sequence. A pose has five breaths when it's added.
pub fn adding(titles: [Str], breaths: Int = 5) -> List<Text> {
  var clicks: List<Text> = ["Poses"]
  for title in titles {
    clicks.push("Add {title}")
    for _ in 5..breaths { clicks.push("More breaths in {title}") }
    for _ in breaths..5 { clicks.push("Fewer breaths in {title}") }
  }

  clicks
}

// The same, and then the click that chooses it for tonight.
pub fn own_sequence(titles: [Str], breaths: Int = 5) -> List<Text> {
  adding(titles, breaths: breaths) + ["Use it tonight"]
}

// Her choices as the browser keeps them, where none leaves a field out. It isn't the page's own
// record, so that a test fails if the page stops reading what it saves today.
pub data Saved {
  sequence: Text,
  own: List<Stretch>? = none,
  sore: List<Joint>? = none,
  sound: Text? = none,
  seconds_a_breath: Int? = none,
  minutes_free: Int? = none,
}

Saved is Json

// A page that's open hears this as it would another tab's choices, and it's quicker than opening
// one.
pub fn save(tab: BrowserTab, choices: Saved) { tab.store(:local, "choices", json.encode(choices)) }

// The stretches on the route, as in "Cobra: 4 breaths".
pub fn stretches(tab: BrowserTab) -> List<Text> {
  (names, breaths) =
    (tab.texts(css(".stop:not(.connecting) .name")), tab.texts(css(".stop .breaths")))
  List.filled_by(names.size, i => "{names[i]}: {breaths[i]}")
}

// The same, as in "Pigeon 5", where a pose's two sides are given once if they match.
pub fn holds(tab: BrowserTab) -> List<Text> { sides_together(stretches(tab)) }

pub fn sides_together(lines: [Text]) -> List<Text> {
  var together = List<Text>()
  for line in lines {
    short =
      line.replace(", left", "").replace(", right", "").replace(":", "").replace(" breaths", "")
    if not line.contains(", right") or together.last() != short { together.push(short) }
  }

  together
}

// Every step on the route, and every gap.
pub fn route(tab: BrowserTab) -> List<Text> { tab.texts(css(".stop .name, .route .gap")) }

// Begins a session, and waits until the middle of its first breath, which takes five seconds.
pub fn begin(tab: BrowserTab) {
  tab.set_frame_rate(2)
  tab.click("Begin")
  wait(2s)
}

pub fn breathe(breaths: Int) { wait(5s * breaths) }

// The current pose and its count, as in "Cobra: Breath 2 of 4".
pub fn now(tab: BrowserTab) -> Text { tab.texts(css("h1, .count span")).join(": ") }

// Follows the session until `now` gives these words.
pub fn breathe_until(tab: BrowserTab, words: Str) {
  while now(tab) != words {
    expect tab.is_visible("Pause")
    breathe(1)
  }
}

// Follows the session to its end, and returns the summary's lines, as in "Cobra: 2 of 4".
pub fn finish(tab: BrowserTab) -> List<Text> {
  tab.set_frame_rate(1)
  while not tab.is_visible("Done") {
    if tab.is_visible("I’m there") { tab.click("I’m there") }
    expect tab.is_visible("Pause")
    wait(10m)
  }

  (names, counts) = (tab.texts(css(".summary li span")), tab.texts(css(".summary li b")))
  List.filled_by(names.size, i => "{names[i]}: {counts[i]}")
}

// Whether the session ends after just this many more breaths.
pub fn ends_after(tab: BrowserTab, breaths: Int) -> Bool {
  breathe(breaths - 1)
  was_over = tab.is_visible("Done")
  breathe(1)
  not was_over and tab.is_visible("Done")
}

pub fn is_on_screen(tab: BrowserTab, label: Str, width: Int, height: Int) -> Bool {
  box = tab.bounding_box(label)
  0.0 <= box.x <= F64(width) - box.width and 0.0 <= box.y <= F64(height) - box.height
}

// The selector of a notice, for a test that clicks one or measures it.
pub const notice_box = ".toast"

// The words of each notice, newest first. None is on the page without showing.
pub fn notices(tab: BrowserTab) -> List<Text> {
  shown = tab.texts(css("{notice_box} span"))
  expect tab.count(css(notice_box)) == shown.size
  shown
}

// Where a figure's head is drawn: how far right of the middle of the mat, and how far above it.
pub fn head(tab: BrowserTab, picture: Str) -> (F64, F64) {
  path = tab.attribute(css("{picture} .trunk path:last-child"), "d") else panic("no head")
  numbers = path[1..].cut('L').0.words().list().filter_map(word => word.to_float())
  (numbers[0], -numbers[1])
}

pub fn head_height(tab: BrowserTab) -> F64 { head(tab, ".stage").1 }

// It makes no sound, and a test reads what was asked of it from `Speaker.ring.calls` and the like.
pub data FakeSpeaker {}

pub FakeSpeaker is Speaker {
  fn ring(self, _frequency: F64, _volume: F64) {}
  fn say(self, _words: Str) {}
  fn hush(self) {}
}

// The answers on offer for "Where are you now?".
pub fn places(tab: BrowserTab) -> List<Text> { tab.texts(css("label:has([name=place])")) }

// What `now` gives at each of the next breaths.
pub fn next_breaths(tab: BrowserTab, count: Int) -> List<Text> {
  var seen = List<Text>()
  for _ in 0..count {
    seen.push(now(tab))
    breathe(1)
  }

  seen
}
