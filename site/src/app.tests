import test_tabs { css, open_tab }

test "the library says what each pose loads and leads to" with test_tabs {
  tab = open_tab("/")
  expect tab.count(css(".pose")) == 42
  expect tab.texts(css("[data-pose=sphinx] p"))
    == ["Weight on shoulders, elbows and lower back", "Leads to: Puppy · Lying face down"]
}
