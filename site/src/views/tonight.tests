import test_tabs { BrowserTab, css, open_tab }
import ../helpers { Saved, holds, how_long, open_with, own_sequence, route, save }
import ../rules/poses { Pose }
import ../rules/sequences { Stretch }

with test_tabs

fn notes(tab: BrowserTab) -> List<Text> { tab.texts(css(".changes li")) }

// The holds on the route, a breath in each connecting pose, and one for each movement.
fn total_breaths(tab: BrowserTab) -> Int {
  held = tab.texts(css(".stop .breaths")).filter_map(text => text.cut(' ').0.to_int()).sum()
  held + tab.count(css(".stop.connecting")) + tab.count(css(".stop"))
}

test "she's offered the sequence as written, or 3 to 30 minutes" {
  tab = open_tab("/")
  expect tab.texts(css(".how-long option"))
    == ["As written"] + List.filled_by(28, i => "{i + 3} minutes")
  expect tab.value(how_long) == "" and total_breaths(tab) == 101
}

test "with more time the holds grow, and her time is remembered" {
  tab = open_with([], minutes: 15)
  for _ in 0..2 {
    expect holds(tab) == [
      "Upward reach 7", "Standing side bend 7", "Forward fold 11", "Low lunge 11", "Cat and cow 13",
      "Cobra 9", "Child’s pose 13", "Seated fold 13", "Lying twist 12", "Deep rest 21",
    ]
    expect total_breaths(tab) == 180 and notes(tab) == [] and tab.is_visible("About 15 minutes")
    expect tab.value(how_long) == "15"
    tab.reload()
  }
}

test "the page says when a sequence can't fill her time, and she can go back to it as written" {
  tab = open_with([], minutes: 30)
  expect holds(tab) == [
    "Upward reach 9", "Standing side bend 9", "Forward fold 15", "Low lunge 15", "Cat and cow 18",
    "Cobra 12", "Child’s pose 18", "Seated fold 18", "Lying twist 18", "Deep rest 30",
  ]
  expect total_breaths(tab) == 237 and notes(tab) == ["This sequence fills 20 of your 30 minutes."]
  tab.type(how_long, "20 minutes")
  expect total_breaths(tab) == 237 and notes(tab) == []
  tab.type(how_long, "As written")
  tab.reload()
  expect total_breaths(tab) == 101 and notes(tab) == []
}

test "with less time a stretch is left out, and the page says so" {
  tab = open_with(["Tired legs"], minutes: 5)
  expect notes(tab) == ["Flamingo is left out, for time."] and total_breaths(tab) == 60
  expect holds(tab) == [
    "Deep squat 3",
    "Downward dog 3",
    "Pigeon 5",
    "Butterfly 4",
    "Lying leg stretch 3",
    "Bridge 3",
    "Deep rest 4",
  ]
  expect tab.texts(css(".totals span")) == ["About 5 minutes", "9 stretches", "9 connecting poses"]
}

test "a cut names the stretch that she asked for, and not its stand-in" {
  tab = open_with(["Tired legs", "Knees"], minutes: 5)
  expect notes(tab) == [
    "One-knee hug in place of Flamingo, to spare your knees.",
    "Happy baby in place of Pigeon, to spare your knees.",
    "One-knee hug in place of Bridge, to spare your knees.",
    "Deep squat is left out, for time.",
    "Downward dog is left out, for time.",
  ]
  expect holds(tab) == [
    "One-knee hug 3",
    "Happy baby 5",
    "Butterfly 5",
    "Lying leg stretch 4",
    "One-knee hug 3",
    "Deep rest 5",
  ]
  expect total_breaths(tab) == 60 and not tab.screen().contains("Figure four")
  tab.type(how_long, "As written")
  expect tab.screen().contains("Figure four")
}

test "the allowance is whole breaths at her pace, and one that can't be shared goes unused" {
  tab = open_with(own_sequence(["Pigeon"], breaths: 30), minutes: 3)
  tab.type("Seconds a breath", "7")
  expect route(tab) == ["Pigeon, left", "All fours", "Pigeon, right"]
  expect holds(tab) == ["Pigeon 10"] and total_breaths(tab) == 24
}

test "choices that were saved before she could set a time still load" {
  tab = open_tab("/")
  tab.store(
    :local,
    "choices",
    `{"sequence":"legs","sore":["knees"],"seconds_a_breath":5,"sound":"chimes","own":[{"pose":"cobra","breaths":6},{"pose":"banana","breaths":5}]}`,
  )
  tab.reload()
  expect tab.is_checked("Tired legs") and tab.is_checked("Knees") and tab.value(how_long) == ""
  tab.click("Your own")
  expect holds(tab) == ["Cobra 6", "Banana 5"]
}

test "she can set her time on a phone" {
  tab = open_tab("/")
  tab.resize(360, 700)
  tab.type(how_long, each("3 minutes", "30 minutes"))
  box = tab.bounding_box(how_long)
  expect 0.0 <= box.x <= 360.0 - box.width and not notes(tab).is_empty()
  expect not tab.overflows_horizontally(css("html"))
}

test "the longest sequence fits the least time, and each stretch is either kept or reported" {
  set_time_limit(120s)
  tab = open_tab("/")

  // In this order, most neighbors are far apart.
  own = List.filled_by(42, i => Stretch { pose: Pose.all[i * 17 % 42], breaths: 30 })
  save(tab, Saved { sequence: "own", own })
  tab.type("Seconds a breath", "10")
  tab.type(how_long, "3 minutes")
  expect total_breaths(tab) == 18 and holds(tab).size + notes(tab).size == 42
}
