import test_tabs { css, open_tab, wait }

test "the canyon has sky above and a river below" with test_tabs {
  tab = open_tab("/")
  wait(100ms)
  (sky, river) =
    (tab.color_at(css("canvas"), 640.0, 5.0), tab.color_at(css("canvas"), 640.0, 700.0))
  expect sky.b > sky.g > sky.r and river.g > river.r + 40
}
