import test_tabs { TestColor, css, open_tab, wait }

with test_tabs

test "the yard is drawn, with a white sheet where the plan has one" {
  tab = open_tab("/")
  wait(100ms)
  scale = tab.bounding_box(css("canvas")).width / 960.0
  expect tab.color_at(css("canvas"), 385.0 * scale, 130.0 * scale)
    == TestColor { r: 255, g: 253, b: 247, a: 255 }
}
