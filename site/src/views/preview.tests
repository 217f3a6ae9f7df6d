import test_tabs { css, open_tab, wait }
import ../helpers { head_height, open_with, own_sequence }

with test_tabs

test "the preview runs through the plan, names its gaps and starts over when it changes" {
  tab = open_tab("/")
  tab.set_frame_rate(20)
  wait(3s)
  expect tab.texts(css("figcaption")) == ["Standing side bend, left"]
  tab.click("Wrists")
  tab.click("Knees")
  expect tab.texts(css("figcaption")) == ["Upward reach"]
  wait(11s)
  expect tab.texts(css("figcaption")) == ["No listed transition to One-knee hug, left"]
}

test "the preview draws her rolling down only if her back isn't marked" {
  tab = open_with(own_sequence(["Long sit", "Lying, knees up"]))
  tab.set_frame_rate(10)

  // Each pose has two seconds, and the movement into it takes the first 1.3 of them.
  wait(2.8s)
  expect tab.texts(css("figcaption")) == ["Lying, knees up"] and head_height(tab) > 25.0
  tab.click("Lower back")
  expect head_height(tab) < 15.0 and tab.texts(css("figcaption")) == ["Lying, knees up"]
}
