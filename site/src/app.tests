import test_tabs { css, open_tab, wait }
import ./helpers { route, stretches }

with test_tabs

test "the plan lists a sequence's stretches, its connecting poses and its length" {
  tab = open_tab("/")
  tab.click("Before sleep")
  expect stretches(tab) == [
    "Easy seat: 5 breaths",
    "Child’s pose: 8 breaths",
    "Seated twist, left: 5 breaths",
    "Seated twist, right: 5 breaths",
    "Happy baby: 6 breaths",
    "Figure four, left: 6 breaths",
    "Figure four, right: 6 breaths",
    "Banana, left: 5 breaths",
    "Banana, right: 5 breaths",
    "Deep rest: 15 breaths",
  ]
  expect route(tab)[..6] == [
    "Easy seat", "Tall kneel", "Child’s pose", "Tall kneel", "Sitting, knees up",
    "Seated twist, left",
  ]

  // 66 breaths of stretching, 10 in connecting poses and 20 for moving make 96.
  expect tab.texts(css(".totals span"))
    == ["About 8 minutes", "10 stretches", "10 connecting poses"]
  tab.type("Seconds a breath", "10")
  expect tab.is_visible("About 16 minutes")
  tab.type("Seconds a breath", "6")
  expect tab.is_visible("About 10 minutes")
}

test "marking a joint swaps the poses that load it, and unmarking it brings them back" {
  tab = open_tab("/")
  before = route(tab)
  tab.click("Wrists")
  expect tab.texts(css(".changes li")) == [
    "Seated cat and cow in place of Cat and cow, to spare your wrists.",
    "Seated cactus in place of Cobra, to spare your wrists.",
  ]
  expect before.has("All fours") and not route(tab).has("All fours")
  tab.click(css("[data-joint=wrists] circle:first-child"))
  expect route(tab) == before and tab.count(css(".changes li")) == 0
}

test "a sore neck keeps her out of the bridge, the needle and the neck release" {
  (sequence, pose) = each(
    ("Tired legs", "Bridge"),
    ("After the desk", "Thread the needle"),
    ("After the desk", "Neck release"),
  )
  tab = open_tab("/")
  tab.click(sequence)
  expect route(tab).any(name => name.starts_with(pose))
  tab.click("Neck")
  expect not route(tab).any(name => name.starts_with(pose))
}

test "a sore neck keeps her out of Child’s pose, on the route and in the library" {
  tab = open_tab("/")
  tab.click("Before sleep")
  before = route(tab)
  tab.click("Neck")
  expect not route(tab).has("Child’s pose")
  expect stretches(tab)[1] == "Seated cat and cow: 8 breaths"
  expect tab.texts(css(".original")) == ["for Child’s pose"]
  tab.click("Poses")
  expect tab.texts(css("[data-pose=child] .not-today")) == ["Not today"]
  tab.click("Tonight")
  tab.click("Neck")
  expect route(tab) == before and before.has("Child’s pose")
}

test "the plan says where it has no transition, and what it left out" {
  tab = open_tab("/")
  tab.click("Wrists")
  tab.click("Knees")
  expect route(tab)[4..7] == ["Forward fold", "No listed transition", "One-knee hug, left"]
  expect tab.has_text(css(".no-way"), "no listed transition from Forward fold to One-knee hug.")
  tab.click("Lower back")
  expect tab.texts(css(".changes li")).has("Lying twist is left out, to spare your lower back.")
}

test "choices last through a reload" {
  tab = open_tab("/")
  tab.click("Tired legs")
  tab.click("Knees")
  tab.reload()
  expect tab.is_checked("Tired legs") and tab.is_checked("Knees") and not tab.is_checked("Wrists")
}

test "the library says what each pose loads and leads to" {
  tab = open_tab("/")
  tab.click("Poses")
  expect tab.count(css(".pose")) == 42
  expect tab.texts(css("[data-pose=sphinx] p"))
    == ["Weight on shoulders, elbows and lower back", "Leads to: Puppy · Lying face down"]
}

test "the preview runs through the plan, names its gaps and starts over when it changes" {
  tab = open_tab("/")
  tab.set_frame_rate(20)
  wait(3s)
  expect tab.texts(css("figcaption")) == ["Standing side bend, left"]
  tab.click("Wrists")
  tab.click("Knees")
  expect tab.texts(css("figcaption")) == ["Upward reach"]
  wait(11s)
  expect tab.texts(css("figcaption")) == ["No listed transition to One-knee hug, left"]
}

test "every screen fits a phone" {
  tab = open_tab("/")
  tab.resize(360, 700)
  for label in ["Poses", "Add Seated cat and cow", "Tonight", "Begin", "Something’s sore"] {
    tab.click(label)
    expect not tab.overflows_horizontally(css("html"))
  }

  expect not tab.overflows_horizontally(css("dialog"))
}

test "a mark counts even if the browser can't save it" {
  tab = open_tab("/")
  tab.set_storage_full(true)
  expect route(tab).has("Cobra")
  tab.click("Wrists")
  tab.click("Begin")
  expect tab.is_visible("No weight on wrists") and not route(tab).has("Cobra")
}

test "clicking around at random breaks nothing" {
  set_time_limit(120s)
  tab = open_tab("/")
  tab.set_frame_rate(2)
  tab.click(each("Tonight", "Poses", "Begin"))
  tab.run_random_steps(40)
}
