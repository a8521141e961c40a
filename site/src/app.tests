import test_tabs { css, open_tab, wait }

with test_tabs

test "the page opens on the kit at its lookout" {
  tab = open_tab("/")
  wait(100ms)
  expect tab.is_visible("A Fennec Goes Home")
    and tab.color_at(css("canvas"), 481.0, 217.0).r == 0xf3
}
