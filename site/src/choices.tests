import test_tabs { open_tab }
import ./helpers { holds, how_long, route }

with test_tabs

test "choices last through a reload" {
  tab = open_tab("/")
  tab.click("Tired legs")
  tab.click("Knees")
  tab.reload()
  expect tab.is_checked("Tired legs") and tab.is_checked("Knees") and not tab.is_checked("Wrists")
}

test "a mark counts even if the browser can't save it" {
  tab = open_tab("/")
  tab.set_storage_full(true)
  expect route(tab).has("Cobra")
  tab.click("Wrists")
  tab.click("Begin")
  expect tab.is_visible("No weight on wrists") and not route(tab).has("Cobra")
}

test "choices that were saved before she could set a time still load" {
  tab = open_tab("/")
  tab.store(
    :local,
    "choices",
    `{"sequence":"legs","sore":["knees"],"seconds_a_breath":5,"sound":"chimes","own":[{"pose":"cobra","breaths":6},{"pose":"banana","breaths":5}]}`,
  )
  tab.reload()
  expect tab.is_checked("Tired legs") and tab.is_checked("Knees") and tab.value(how_long) == ""
  tab.click("Your own")
  expect holds(tab) == ["Cobra 6", "Banana 5"]
}
