import test_tabs { css, open_tab }
import ../helpers { adding, open_with }

with test_tabs

test "the library says what each pose loads and leads to" {
  tab = open_tab("/")
  tab.click("Poses")
  expect tab.count(css(".pose")) == 42
  expect tab.texts(css("[data-pose=sphinx] p"))
    == ["Weight on shoulders, elbows and lower back", "Leads to: Puppy · Lying face down"]
}

test "neither the library nor her sequence draws a pose that loads a sore joint" {
  tab = open_with(adding(["Cobra", "Sphinx"]))
  expect tab.count(css(".pose .thumbnail")) == 42
  tab.click("Tonight")
  tab.click("Wrists")
  tab.click("Poses")

  // That's all fours, cat and cow, the needle, pigeon, downward dog, plank and cobra.
  expect tab.count(css(".pose .thumbnail")) == 42 - 7
  expect tab.has_text(css("[data-pose=cobra]"), "Not today")
    and tab.count(css(".stretch .thumbnail")) == 1
}
