import test_tabs { BrowserTab, css }

// The stretches on the route, as in "Cobra: 4 breaths".
pub fn stretches(tab: BrowserTab) -> List<Text> {
  (names, breaths) =
    (tab.texts(css(".stop:not(.connecting) .name")), tab.texts(css(".stop .breaths")))
  List.filled_by(names.size, i => "{names[i]}: {breaths[i]}")
}

// Every step on the route, and every gap.
pub fn route(tab: BrowserTab) -> List<Text> { tab.texts(css(".stop .name, .route .gap")) }
