// What a session does when she changes her choices in another tab.
import test_tabs { open_tab }
import ../helpers { begin, begin_with, breathe, notices, now, route }

with test_tabs

test "choosing another sequence in a second tab doesn't disturb a session" {
  tab = open_tab("/")
  begin(tab)
  open_tab("/").click("Tired legs")
  expect tab.is_visible("Evening unwind") and now(tab) == "Upward reach: Moving"
}

test "a joint that's marked in a second tab is spared in the session that's under way" {
  tab = open_tab("/")
  tab.click("Tired legs")
  begin(tab)
  breathe(26)
  expect now(tab) == "Downward dog: Breath 2 of 5"
  tab.hide()
  open_tab("/").click("Wrists")
  tab.show()
  expect now(tab) == "Forward fold: Moving" and tab.is_visible("No weight on wrists")
  expect notices(tab)[0].contains("Forward fold in place of Downward dog.")
  expect not route(tab).has("Pigeon, left") and tab.is_visible("Resume")
}

test "a question that's open keeps her marks and her place through another tab's mark" {
  set_time_limit(120s)
  tab = begin_with(["Tired legs"], sound: :chimes, after_breaths: 2)
  tab.click("Something’s sore")
  tab.click("Wrists")
  other = open_tab("/")
  other.click("Knees")
  expect tab.is_checked("Wrists") and tab.is_checked("Knees")
  expect now(tab) == "Mountain: Moving" and tab.is_checked("In Flamingo, left")

  // Clearing a mark doesn't bring its poses back, and the session doesn't bring the mark back.
  other.click("Knees")
  tab.click("Find another way")
  expect tab.is_visible("No weight on knees and wrists")
  expect other.is_checked("Wrists") and not other.is_checked("Knees")
}
