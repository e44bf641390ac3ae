import test_tabs { css, open_tab }

with test_tabs

test "the page opens on a practice scan, and another can be chosen" {
  tab = open_tab("/")
  expect tab.texts(css("#raw dd")) == ["3,001", "20.00° to 80.00°", "0.02°", "14.5 counts"]
  tab.click("Lompoul sand")
  expect tab.texts(css("#raw dd"))[..2] == ["2,501", "15.00° to 65.00°"]
}
