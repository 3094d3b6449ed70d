import test_tabs { css, wait }
import ./driver { color_at, hold, is_blue_at, is_inside, open_page, rows_marked, start, window_box }

with test_tabs

test "the blue car is painted where it stands, between a bright sky and dark ground" {
  tab = open_page(size: (1280, 640))
  expect is_blue_at(tab, 8.1, 0.55) and not is_blue_at(tab, 21.6, 0.55)
  expect color_at(tab, 16.0, 7.0).r > 200 and color_at(tab, 16.0, -3.0).r < 90
}

test "on a phone everything fits, and a finger at the edge takes the view along to the crusher" {
  set_time_limit(2m)
  tab = start(size: (360, 700), has_touch: true)
  expect not tab.overflows_horizontally(css("html"))
  expect not tab.overflows_horizontally(css("h1"))
  expect is_inside(tab.bounding_box("Drop"), window_box(360, 700))

  // Just below the ground, the pit is much darker than the soil.
  wait(400ms)
  height = tab.bounding_box(css("canvas")).height
  expect tab.color_at(css("canvas"), 220.0, height - 58.0).g > 35
  tab.finger_down(css("canvas"), 340.0, height - 240.0)
  wait(9s)
  tab.cancel_touch()
  expect tab.color_at(css("canvas"), 220.0, height - 58.0).g < 25
}

test "on a phone, markers point to the manager's car and the crusher, and then back to the blue one" {
  set_time_limit(2m)
  tab = start()
  tab.resize(390, 800)
  wait(400ms)
  expect rows_marked(tab, 12.0).is_empty() and rows_marked(tab, 378.0) == [1, 2]
  hold(tab, "right", 6200ms)
  wait(2s)
  expect rows_marked(tab, 12.0) == [0] and rows_marked(tab, 378.0).is_empty()
}
