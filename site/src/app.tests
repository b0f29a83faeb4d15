import test_tabs { css, open_tab }

test "the page opens on an empty roster" with test_tabs {
  tab = open_tab("/")
  expect tab.texts(css("h1")) == ["Roster to Doorknock Sheets"]
  expect tab.value(css("#roster")) == ""
}
