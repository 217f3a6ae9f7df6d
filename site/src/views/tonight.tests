import test_tabs { BrowserTab, css, open_tab }
import ../helpers { Saved, holds, how_long, open_with, own_sequence, route, save, stretches }
import ../rules/poses { Pose }
import ../rules/sequences { Stretch }

with test_tabs

fn notes(tab: BrowserTab) -> List<Text> { tab.texts(css(".changes li")) }

// The holds on the route, a breath in each connecting pose, and one for each movement.
fn total_breaths(tab: BrowserTab) -> Int {
  held = tab.texts(css(".stop .breaths")).filter_map(text => text.cut(' ').0.to_int()).sum()
  held + tab.count(css(".stop.connecting")) + tab.count(css(".stop"))
}

test "the plan lists a sequence's stretches, its connecting poses and its length" {
  tab = open_tab("/")
  tab.click("Before sleep")
  expect stretches(tab) == [
    "Easy seat: 5 breaths",
    "Child’s pose: 8 breaths",
    "Seated twist, left: 5 breaths",
    "Seated twist, right: 5 breaths",
    "Happy baby: 6 breaths",
    "Figure four, left: 6 breaths",
    "Figure four, right: 6 breaths",
    "Banana, left: 5 breaths",
    "Banana, right: 5 breaths",
    "Deep rest: 15 breaths",
  ]
  expect route(tab)[..6] == [
    "Easy seat", "Tall kneel", "Child’s pose", "Tall kneel", "Sitting, knees up",
    "Seated twist, left",
  ]

  // 66 breaths of stretching, 10 in connecting poses and 20 for moving make 96.
  expect tab.texts(css(".totals span"))
    == ["About 8 minutes", "10 stretches", "10 connecting poses"]
  tab.type("Seconds a breath", "10")
  expect tab.is_visible("About 16 minutes")
  tab.type("Seconds a breath", "6")
  expect tab.is_visible("About 10 minutes")
}

test "marking a joint swaps the poses that load it, and unmarking it brings them back" {
  tab = open_tab("/")
  before = route(tab)
  tab.click("Wrists")
  expect tab.texts(css(".changes li")) == [
    "Seated cat and cow in place of Cat and cow, to spare your wrists.",
    "Seated cactus in place of Cobra, to spare your wrists.",
  ]
  expect before.has("All fours") and not route(tab).has("All fours")
  tab.click(css("[data-joint=wrists] circle:first-child"))
  expect route(tab) == before and tab.count(css(".changes li")) == 0
}

test "a sore neck keeps her out of the bridge, the needle and the neck release" {
  (sequence, pose) = each(
    ("Tired legs", "Bridge"),
    ("After the desk", "Thread the needle"),
    ("After the desk", "Neck release"),
  )
  tab = open_tab("/")
  tab.click(sequence)
  expect route(tab).any(name => name.starts_with(pose))
  tab.click("Neck")
  expect not route(tab).any(name => name.starts_with(pose))
}

test "a sore neck keeps her out of Child’s pose, on the route and in the library" {
  tab = open_tab("/")
  tab.click("Before sleep")
  before = route(tab)
  tab.click("Neck")
  expect not route(tab).has("Child’s pose")
  expect stretches(tab)[1] == "Seated cat and cow: 8 breaths"
  expect tab.texts(css(".original")) == ["for Child’s pose"]
  tab.click("Poses")
  expect tab.texts(css("[data-pose=child] .not-today")) == ["Not today"]
  tab.click("Tonight")
  tab.click("Neck")
  expect route(tab) == before and before.has("Child’s pose")
}

test "the plan says where it has no transition, and what it left out" {
  tab = open_tab("/")
  tab.click("Wrists")
  tab.click("Knees")
  expect route(tab)[4..7] == ["Forward fold", "No listed transition", "One-knee hug, left"]
  expect tab.has_text(css(".no-way"), "no listed transition from Forward fold to One-knee hug.")
  tab.click("Lower back")
  expect tab.texts(css(".changes li")).has("Lying twist is left out, to spare your lower back.")
}

test "she's offered the sequence as written, or 3 to 30 minutes" {
  tab = open_tab("/")
  expect tab.texts(css(".how-long option"))
    == ["As written"] + List.filled_by(28, i => "{i + 3} minutes")
  expect tab.value(how_long) == "" and total_breaths(tab) == 101
}

test "with more time the holds grow, and her time is remembered" {
  tab = open_with([], minutes: 15)
  for _ in 0..2 {
    expect holds(tab) == [
      "Upward reach 7", "Standing side bend 7", "Forward fold 11", "Low lunge 11", "Cat and cow 13",
      "Cobra 9", "Child’s pose 13", "Seated fold 13", "Lying twist 12", "Deep rest 21",
    ]
    expect total_breaths(tab) == 180 and notes(tab) == [] and tab.is_visible("About 15 minutes")
    expect tab.value(how_long) == "15"
    tab.reload()
  }
}

test "the page says when a sequence can't fill her time, and she can go back to it as written" {
  tab = open_with([], minutes: 30)
  expect holds(tab) == [
    "Upward reach 9", "Standing side bend 9", "Forward fold 15", "Low lunge 15", "Cat and cow 18",
    "Cobra 12", "Child’s pose 18", "Seated fold 18", "Lying twist 18", "Deep rest 30",
  ]
  expect total_breaths(tab) == 237 and notes(tab) == ["This sequence fills 20 of your 30 minutes."]
  tab.type(how_long, "20 minutes")
  expect total_breaths(tab) == 237 and notes(tab) == []
  tab.type(how_long, "As written")
  tab.reload()
  expect total_breaths(tab) == 101 and notes(tab) == []
}

test "with less time a stretch is left out, and the page says so" {
  tab = open_with(["Tired legs"], minutes: 5)
  expect notes(tab) == ["Flamingo is left out, for time."] and total_breaths(tab) == 60
  expect holds(tab) == [
    "Deep squat 3",
    "Downward dog 3",
    "Pigeon 5",
    "Butterfly 4",
    "Lying leg stretch 3",
    "Bridge 3",
    "Deep rest 4",
  ]
  expect tab.texts(css(".totals span")) == ["About 5 minutes", "9 stretches", "9 connecting poses"]
}

test "a cut names the stretch that she asked for, and not its stand-in" {
  tab = open_with(["Tired legs", "Knees"], minutes: 5)
  expect notes(tab) == [
    "One-knee hug in place of Flamingo, to spare your knees.",
    "Happy baby in place of Pigeon, to spare your knees.",
    "One-knee hug in place of Bridge, to spare your knees.",
    "Deep squat is left out, for time.",
    "Downward dog is left out, for time.",
  ]
  expect holds(tab) == [
    "One-knee hug 3",
    "Happy baby 5",
    "Butterfly 5",
    "Lying leg stretch 4",
    "One-knee hug 3",
    "Deep rest 5",
  ]
  expect total_breaths(tab) == 60 and not tab.screen().contains("Figure four")
  tab.type(how_long, "As written")
  expect tab.screen().contains("Figure four")
}

test "the allowance is whole breaths at her pace, and one that can't be shared goes unused" {
  tab = open_with(own_sequence(["Pigeon"], breaths: 30), minutes: 3)
  tab.type("Seconds a breath", "7")
  expect route(tab) == ["Pigeon, left", "All fours", "Pigeon, right"]
  expect holds(tab) == ["Pigeon 10"] and total_breaths(tab) == 24
}

test "she can set her time on a phone" {
  tab = open_tab("/")
  tab.resize(360, 700)
  tab.type(how_long, each("3 minutes", "30 minutes"))
  box = tab.bounding_box(how_long)
  expect 0.0 <= box.x <= 360.0 - box.width and not notes(tab).is_empty()
  expect not tab.overflows_horizontally(css("html"))
}

test "the longest sequence fits the least time, and each stretch is either kept or reported" {
  set_time_limit(120s)
  tab = open_tab("/")

  // In this order, most neighbors are far apart.
  own = List.filled_by(42, i => Stretch { pose: Pose.all[i * 17 % 42], breaths: 30 })
  save(tab, Saved { sequence: "own", own })
  tab.type("Seconds a breath", "10")
  tab.type(how_long, "3 minutes")
  expect total_breaths(tab) == 18 and holds(tab).size + notes(tab).size == 42
}
