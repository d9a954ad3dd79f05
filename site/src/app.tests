import test_tabs { css, open_tab }

test "the page paints blue sky over green grass" with test_tabs {
  tab = open_tab("/")
  (sky, grass) = (tab.color_at(css("canvas"), 5.0, 5.0), tab.color_at(css("canvas"), 5.0, 790.0))
  expect sky.b > sky.r and grass.g > grass.b
}
