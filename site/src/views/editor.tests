import test_tabs { css, open_tab }
import ../helpers { adding, open_with, route, stretches }

with test_tabs

test "her own sequence is joined up, has even sides and is kept" {
  tab = open_with(adding(["Mountain", "Cobra", "Figure four"]))
  tab.click("Remove Cobra")
  tab.click("More breaths in Figure four")
  expect tab.texts(css(".stretch small")) == ["5 breaths", "6 breaths a side"]
  tab.click("Use it tonight")
  tab.reload()
  expect stretches(tab)
    == ["Mountain: 5 breaths", "Figure four, left: 6 breaths", "Figure four, right: 6 breaths"]
  expect route(tab)[..4] == ["Mountain", "Tall kneel", "Sitting, knees up", "Lying, knees up"]
}

test "a stretch can't go below one breath, and a second press takes a pose out again" {
  tab = open_with(adding(["Cobra", "Sphinx", "Cobra"]))
  for _ in 0..4 { tab.click("Fewer breaths in Sphinx") }
  expect tab.texts(css(".stretch small")) == ["1 breath"]
    and tab.is_disabled("Fewer breaths in Sphinx")
}

test "the stretches can be put in another order" {
  tab = open_with(adding(["Cobra", "Sphinx"]))
  tab.focus(css(".editor li:first-child > button"))
  for key in ["space", "down", "space"] { tab.press(key) }
  expect tab.texts(css(".stretch .words span")) == ["Sphinx", "Cobra"]
}

test "a sequence with nothing in it, or nothing left, can't begin" {
  tab = open_tab("/")
  tab.click("Your own")
  expect tab.is_disabled("Begin") and tab.has_text(css(".plan"), "Your sequence has none yet.")
  tab.click("Pick your poses")
  tab.click("Add Lying twist")
  tab.click("Use it tonight")
  expect not tab.is_disabled("Begin")
  tab.click("Lower back")
  expect tab.is_disabled("Begin") and tab.has_text(css(".changes"), "Lying twist is left out")
}
