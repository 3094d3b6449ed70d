import test_tabs { css, open_tab, wait }

with test_tabs

test "the yard is painted, with a bright sky over dark ground" {
  tab = open_tab("/")
  wait(100ms)
  box = tab.bounding_box(css("canvas"))
  expect tab.color_at(css("canvas"), box.width / 2.0, box.height * 0.4).r > 200
  expect tab.color_at(css("canvas"), box.width / 2.0, box.height - 5.0).r < 90
}
