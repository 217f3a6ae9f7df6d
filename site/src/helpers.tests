import test_tabs { BrowserTab, css, wait }

// The stretches on the route, as in "Cobra: 4 breaths".
pub fn stretches(tab: BrowserTab) -> List<Text> {
  (names, breaths) =
    (tab.texts(css(".stop:not(.connecting) .name")), tab.texts(css(".stop .breaths")))
  List.filled_by(names.size, i => "{names[i]}: {breaths[i]}")
}

// Every step on the route, and every gap.
pub fn route(tab: BrowserTab) -> List<Text> { tab.texts(css(".stop .name, .route .gap")) }

// Begins a session, and waits until the middle of its first breath, which takes five seconds.
pub fn begin(tab: BrowserTab) {
  tab.set_frame_rate(2)
  tab.click("Begin")
  wait(2s)
}

pub fn breathe(breaths: Int) { wait(5s * breaths) }

// The current pose and its count, as in "Cobra: Breath 2 of 4".
pub fn now(tab: BrowserTab) -> Text { tab.texts(css("h1, .count span")).join(": ") }
