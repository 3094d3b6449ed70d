import test_tabs { open_tab, wait }
import ./driver { color_at, is_blue_at }

with test_tabs

test "the blue car is painted where it stands, between a bright sky and dark ground" {
  tab = open_tab("/")
  tab.resize(1280, 640)
  wait(100ms)
  expect is_blue_at(tab, 8.1, 0.55) and not is_blue_at(tab, 21.6, 0.55)
  expect color_at(tab, 16.0, 7.0).r > 200 and color_at(tab, 16.0, -3.0).r < 90
}
