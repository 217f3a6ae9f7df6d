import test_tabs { css, open_blank_tab, open_tab }
import ./helpers { Saved, holds, how_long, notices, route, save }

with test_tabs

test "choices last through a reload" {
  tab = open_tab("/")
  tab.click("Tired legs")
  tab.click("Knees")
  tab.reload()
  expect tab.is_checked("Tired legs") and tab.is_checked("Knees") and not tab.is_checked("Wrists")
}

test "a mark counts even if the browser can't save it" {
  tab = open_tab("/")
  tab.set_storage_full(true)
  expect route(tab).has("Cobra")
  tab.click("Wrists")
  tab.click("Begin")
  expect tab.is_visible("No weight on wrists") and not route(tab).has("Cobra")
}

test "choices that were saved before she could set a time still load" {
  tab = open_tab("/")
  tab.store(
    :local,
    "choices",
    `{"sequence":"legs","sore":["knees"],"seconds_a_breath":5,"sound":"chimes","own":[{"pose":"cobra","breaths":6},{"pose":"banana","breaths":5}]}`,
  )
  tab.reload()
  expect tab.is_checked("Tired legs") and tab.is_checked("Knees") and tab.value(how_long) == ""
  tab.click("Your own")
  expect holds(tab) == ["Cobra 6", "Banana 5"]
}

test "one saved choice that can't be read resets them all, with no notice" {
  (saved_pace, shown) =
    each((9, ("Tired legs", 1, "silent", 9)), (99, ("Evening unwind", 0, "chimes", 5)))
  tab = open_blank_tab()
  save(tab, Saved {
    sequence: "legs",
    sore: [:wrists],
    sound: "silent",
    seconds_a_breath: saved_pace,
  })

  tab.visit("/")
  (title, marks, heard, pace) = shown
  expect tab.is_checked(title) and tab.count(css(".joints :checked")) == marks
  expect tab.value("Sound") == heard and tab.is_visible("{pace} seconds a breath")
  expect notices(tab) == []
}
