import test_tabs { css, open_tab, wait }

with test_tabs

test "the page opens on the sand pit" {
  tab = open_tab("/")
  wait(100ms)
  expect tab.is_visible("A Fennec Goes Home") and tab.color_at(css("canvas"), 9.0, 9.0).a == 255
}
