import test_tabs { css, open_tab }

with test_tabs

test "the page opens on a hydra" {
  tab = open_tab("/")
  expect tab.count(css("#paper .body")) == 1 and tab.count(css("#paper .head")) == 8
}
