import test_tabs { BrowserTab, css, open_tab, wait }
import ../helpers {
  begin, breathe, finish, head, head_height, next_breaths, now, open_with, own_sequence, route,
  stretches,
}

with test_tabs

fn moon_radius(tab: BrowserTab) -> F64 {
  tab.attribute(css(".stage .moon"), "r")?.to_float() else panic("no moon")
}

test "a session counts the same breaths on each side" {
  tab = open_tab("/")
  begin(tab)
  counts = ["Moving", "Breath 1 of 3", "Breath 2 of 3", "Breath 3 of 3"]
  poses = ["Upward reach", "Standing side bend, left", "Standing side bend, right"]
  expect next_breaths(tab, 13)
    == poses.flat_map(pose => counts.map(count => "{pose}: {count}")) + ["Mountain: Moving"]
}

test "a breath goes in and then out, and lights a bead" {
  tab = open_tab("/")
  begin(tab)
  breathe(2)
  expect tab.is_visible("Breathe in") and moon_radius(tab) > 88.0
  expect tab.count(css(".bead")) == 3 and tab.count(css(".bead.lit")) == 2
  wait(2s)
  expect tab.is_visible("Breathe out")
}

test "the figure moves through the transition that the words describe" {
  tab = open_tab("/")
  begin(tab)
  breathe(13)
  expect now(tab) == "Mountain: Breath 1 of 1" and head_height(tab) > 135.0
  wait(4s)
  expect tab.is_visible("Fold forward") and head_height(tab) > 125.0
  wait(2s)
  expect tab.is_visible("Fold forward") and 50.0 < head_height(tab) < 125.0
  wait(4s)
  expect now(tab) == "Forward fold: Breath 1 of 5" and head_height(tab) < 30.0
}

test "where there's no transition, the session says so and waits" {
  tab = open_tab("/")
  tab.click("Wrists")
  tab.click("Knees")
  begin(tab)
  wait(10m)
  expect tab.texts(css(".movement")) == ["No listed transition"]
  expect tab.has_text(css(".count"), "no listed way here from Forward fold")
  tab.click("I’m there")
  expect now(tab) == "One-knee hug, left: Breath 1 of 5" and tab.is_visible("In place of Low lunge")
  expect not route(tab).has("No listed transition")
}

test "a whole session follows its plan, takes as long as it said and adds up its breaths" {
  set_time_limit(120s)
  tab = open_tab("/")
  tab.click("Before sleep")
  planned = route(tab)
  begin(tab)
  var followed = List<Text>()
  for breath in 0..96 {
    if breath == 60 { expect tab.is_visible("3 min left") }
    if tab.is_visible("Moving") { followed.extend(tab.texts(css("h1"))) }
    breathe(1)
  }

  expect followed == planned
  expect tab.is_visible("You held 10 stretches for 66 breaths.")
  expect tab.texts(css("li b")) == ["5", "8", "5", "5", "6", "6", "6", "5", "5", "15"]
  tab.click("Done")
  begin(tab)
  expect now(tab) == "Easy seat: Moving"
}

test "the figure faces her, so it leans to its left on the right of the picture" {
  tab = open_tab("/")
  begin(tab)
  breathe(5)
  expect now(tab) == "Standing side bend, left: Breath 1 of 3" and head(tab, ".stage").0 > 15.0
  expect head(tab, ".stop:nth-child(1)").0 > 15.0 and head(tab, ".stop:nth-child(2)").0 < -15.0
  breathe(4)
  expect head(tab, ".stage").0 < -15.0
}

test "the plan and the summary count one stretch of one breath in the singular" {
  tab = open_with(own_sequence(["Butterfly"], breaths: 1))
  expect tab.texts(css(".totals span")) == ["About 1 minute", "1 stretch", "0 connecting poses"]
  expect stretches(tab) == ["Butterfly: 1 breath"]
  begin(tab)
  expect finish(tab) == ["Butterfly: 1"]
  expect tab.texts(css("h1, .totals"))
    == ["That’s all for tonight", "You held 1 stretch for 1 breath."]
}
