import test_tabs { TestColor, css, open_tab }

test "the chick stands on its ledge, with a white chest" with test_tabs {
  tab = open_tab("/")
  expect tab.color_at(css("canvas"), 385.0, 448.0) == TestColor { r: 255, g: 250, b: 240, a: 255 }
}
