import test_tabs { css, open_tab }

test "the page opens on the first lesson, with its trays empty" with test_tabs {
  tab = open_tab("/")
  expect tab.texts(css("h2")) == ["1. Looking Glass"]
  expect tab.count(css(".tray-left .socket")) == 7 and tab.count(css(".tray-right .socket")) == 8
  expect tab.count(css(".pair-card")) == 2 and tab.count(css(".shelf .square")) == 15
}
