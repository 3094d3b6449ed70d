// What the page tests share: finding a place in the yard on the canvas, and working the controls.
import test_tabs { BrowserTab, TestColor, css }

// The pixel for a point of the yard, on a canvas that's wide enough to show all of it. Such a
// canvas is 17.2 meters high, with its top at 14 and its middle at 16 across.
fn pixel(tab: BrowserTab, x: F64, y: F64) -> (F64, F64) {
  box = tab.bounding_box(css("canvas"))
  scale = box.height / 17.2
  (box.width / 2.0 + (x - 16.0) * scale, (14.0 - y) * scale)
}

pub fn color_at(tab: BrowserTab, x: F64, y: F64) -> TestColor {
  (left, top) = pixel(tab, x, y)
  tab.color_at(css("canvas"), left, top)
}

pub fn is_blue_at(tab: BrowserTab, x: F64, y: F64) -> Bool {
  color = color_at(tab, x, y)
  color.b > 150 and color.r < 110
}
