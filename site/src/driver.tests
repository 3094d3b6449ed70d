// What the page tests share: finding a place in the yard on the canvas, and working the controls.
import test_tabs { BoundingBox, BrowserTab, TestColor, css, open_blank_tab, role, wait }

const wide_window = (1100, 560)

// The pixel for a point of the yard, on a canvas that's wide enough to show all of it. Such a
// canvas is 17.2 meters high, with its top at 14 and its middle at 16 across.
pub fn pixel(tab: BrowserTab, x: F64, y: F64) -> (F64, F64) {
  box = tab.bounding_box(css("canvas"))
  scale = box.height / 17.2
  (box.width / 2.0 + (x - 16.0) * scale, (14.0 - y) * scale)
}

pub fn color_at(tab: BrowserTab, x: F64, y: F64) -> TestColor {
  (left, top) = pixel(tab, x, y)
  tab.color_at(css("canvas"), left, top)
}

pub fn is_blue_at(tab: BrowserTab, x: F64, y: F64) -> Bool {
  color = color_at(tab, x, y)
  color.b > 150 and color.r < 110
}

// The trolley is the only red thing at the height of the rail.
pub fn is_trolley_at(tab: BrowserTab, x: F64) -> Bool {
  color = color_at(tab, x + 0.6, 12.6)
  color.r > 190 and color.g < 80
}

// A tag is amber on ink, and both have less blue in them than the sky and the far heaps do.
pub fn is_tag_at(tab: BrowserTab, x: F64, y: F64) -> Bool { color_at(tab, x, y).b < 60 }

// The colors along the ground left of the wall, at a height where all but a pipe would show.
pub fn scrap(tab: BrowserTab) -> List<(Int, Int, Int)> {
  List
    .filled_by(16, i => color_at(tab, 0.5 + F64(i), 0.6))
    .map(color => (color.r, color.g, color.b))
}

// Opens the page at its work order, with five frames a second so that a long game is quick to play.
// `saved` has the keys and texts that are in the browser's store beforehand.
pub fn open_page(
  address: Str = "/",
  size: (Int, Int) = wide_window,
  has_touch: Bool = false,
  saved: [(Str, Str)] = [],
) -> BrowserTab {
  tab = open_blank_tab()
  if has_touch { tab.add_touch_screen() }
  for (key, text) in saved { tab.store(:local, key, text) }
  tab.resize(size.0, size.1)
  tab.visit(address)
  tab.set_frame_rate(5)
  wait(400ms)
  tab
}

// Starts the job or the shift that an address opens.
pub fn start(
  address: Str = "/",
  size: (Int, Int) = wide_window,
  has_touch: Bool = false,
) -> BrowserTab {
  tab = open_page(address: address, size: size, has_touch: has_touch)
  button = css(".order .primary")
  if has_touch { tab.tap(button) } else { tab.click(button) }
  tab
}

pub fn start_shift(number: Int) -> BrowserTab { start(address: "/?shift={number}") }

pub fn start_job(title: Str) -> BrowserTab {
  tab = open_page()
  open_ticket(tab, title)
  tab.click("Start the job")
  tab
}

// Goes from a work order, the pause sheet or a receipt to another work order.
pub fn open_ticket(tab: BrowserTab, title: Str) {
  tab.click("All jobs")
  tab.click(css(".ticket strong", text: title))
}

pub fn clock(tab: BrowserTab) -> List<Text> { tab.texts(css(".clock b")) }

// The clock with its limit, and then a night shift's load and pay.
pub fn top_bar(tab: BrowserTab) -> List<Text> {
  tab.texts(css(".clock")) + tab.texts(css(".load, .pay"))
}

pub fn shown_current(tab: BrowserTab) -> List<Text> { tab.texts(css(".readout strong")) }

pub fn shows_receipt(tab: BrowserTab) -> Bool { tab.count(role(:dialog, "Receipt")) == 1 }

pub fn window_box(width: Int, height: Int) -> BoundingBox {
  BoundingBox { x: 0.0, y: 0.0, width: F64(width), height: F64(height) }
}

// `slack` is how many pixels the box may stick out by, at its right and its bottom.
pub fn is_inside(box: BoundingBox, outer: BoundingBox, slack: F64 = 0.0) -> Bool {
  outer.x <= box.x
    and box.x + box.width <= outer.x + outer.width + slack
    and outer.y <= box.y
    and box.y + box.height <= outer.y + outer.height + slack
}

pub fn are_apart(boxes: [BoundingBox]) -> Bool {
  boxes.all(box => boxes.count(other => other.overlaps(box)) == 1)
}

pub fn hold(tab: BrowserTab, key: Str, time: Duration) {
  tab.key_down(key)
  wait(time)
  tab.key_up(key)
}

pub fn point_at(tab: BrowserTab, x: F64, y: F64) {
  (left, top) = pixel(tab, x, y)
  tab.point_at(css("canvas"), left, top)
}

// Clicks a point of the yard, and gives the magnet some time to get there.
pub fn send_to(tab: BrowserTab, x: F64, y: F64, time: Duration) {
  point_at(tab, x, y)
  tab.pointer_down()
  tab.pointer_up()
  wait(time)
}

// Leaves the first job's car hanging with its middle at about (8.0, 5.0).
pub fn lift_the_car(tab: BrowserTab, current: Int) {
  send_to(tab, 7.7, 3.0, 7s)
  send_to(tab, 7.7, 1.5, 2s)
  tab.type("Current", "{current}")
  send_to(tab, 7.7, 6.0, 4s)
}

// Carries whatever hangs to the crusher, lets the swing die down, and drops it in.
pub fn deliver(tab: BrowserTab) {
  send_to(tab, 28.0, 7.0, 14s)
  tab.press("space")
  wait(5s)
}

// A car that's dropped while it swings lands a little to one side.
pub fn has_landed_near(tab: BrowserTab, x: F64) -> Bool {
  [-1.0, 0.0, 1.0].any(offset => is_blue_at(tab, x + offset, 0.85))
}

pub fn advice(tab: BrowserTab) -> List<Text> { tab.texts(css(".advice")) }

// Lifts whatever a current takes from a place, high enough to clear any wall.
pub fn lift_from(tab: BrowserTab, x: F64, current: Int) {
  send_to(tab, x, 9.0, 11s)
  send_to(tab, x, 0.5, 3s)
  tab.type("Current", "{current}")
  send_to(tab, x, 9.0, 3400ms)
}

pub fn dip_as_advised(tab: BrowserTab) {
  while advice(tab)[0].strip_prefix("Ease the current below ") is some(rest) {
    tab.type("Current", "{(rest.cut('%').0.to_int() else panic("it named no current")) - 1}")
    wait(400ms)
  }
}

pub fn drop_over_crusher(tab: BrowserTab) {
  send_to(tab, 28.0, 9.0, 11s)
  tab.press("space")
}

// Gets a night shift's car into the crusher by itself, and waits for the next load.
pub fn crush_alone(tab: BrowserTab, x: F64) {
  lift_from(tab, x, 85)
  dip_as_advised(tab)
  drop_over_crusher(tab)
  wait(4s)
}

// Clocks out, which begins the ending.
pub fn give_up(tab: BrowserTab) {
  tab.press("p")
  tab.click("Clock out")
}

// Gives up, and skips to the receipt.
pub fn go_home(tab: BrowserTab) {
  give_up(tab)
  tab.press("p")
}

// Which rows of markers are painted at a distance from the left of a phone's canvas. They're much
// greener than the dark sky behind them.
pub fn rows_marked(tab: BrowserTab, x: F64) -> List<Int> {
  [0, 1, 2].filter(row => tab.color_at(css("canvas"), x, 131.0 + 23.0 * F64(row)).g > 150)
}

// In shift 12, the manager's car is parked at 22.3.
pub fn land_on_the_manager(tab: BrowserTab) {
  send_to(tab, 22.1, 8.0, 9s)
  send_to(tab, 22.1, 0.5, 3s)
}
