// A night shift is played in the dark, and a job at sunset.
import test_tabs { BrowserTab, TestColor, css, wait }
import ./driver { color_at, lift_from, open_ticket, rows_marked, start_shift }

with test_tabs

fn brightness(color: TestColor) -> Int { (3 * color.r + 6 * color.g + color.b) / 10 }

// Where the sun sets, and three other places in the open sky.
fn sky(tab: BrowserTab) -> List<TestColor> {
  [(11.5, 6.8), (16.0, 7.0), (7.0, 11.0), (30.0, 9.0)].map(((x, y)) => color_at(tab, x, y))
}

const sunset = [(255, 234, 184), (236, 167, 116), (184, 106, 88), (210, 121, 88)]

test "a shift has a dark sky with no sun and no blue in it, and a job has its sunset" {
  tab = start_shift(12)
  wait(400ms)
  expect sky(tab).all(color => brightness(color) < 45 and color.b <= color.r)
  for title in ["First day", "Overtime"] {
    tab.press("p")
    open_ticket(tab, title)
    tab.click("Start the job")
    wait(400ms)
    for i, color in sky(tab) {
      (r, g, b) = sunset[i]
      expect (color.r - r).abs() + (color.g - g).abs() + (color.b - b).abs() <= 6
    }

    // The cable is dark against it.
    expect brightness(color_at(tab, 3.0, 10.0)) < 45
  }
}

// How far the brightest pixel in part of a row of the canvas is from the darkest.
fn contrast(tab: BrowserTab, left: Int, right: Int, top: F64) -> Int {
  row = List.filled_by(right - left, i => tab.color_at(css("canvas"), F64(left + i), top))
  levels = row.map(brightness).sorted()
  levels[levels.size - 1] - levels[0]
}

test "on a phone at night, the blue one, its clutter, the cable and the markers are plain to see" {
  tab = start_shift(12)
  tab.resize(390, 800)
  wait(1s)
  van = tab.color_at(css("canvas"), 220.0, 475.0)
  expect (van.r, van.g, van.b) == (31, 134, 255) and rows_marked(tab, 378.0) == [1, 2]

  // These rows cross the sides of a washing machine, a cog, the cable and the magnet.
  expect contrast(tab, 149, 159, 487.0) > 100 and contrast(tab, 316, 326, 498.0) > 100
  expect contrast(tab, 80, 90, 270.0) > 150 and contrast(tab, 61, 69, 336.0) > 150
}

test "at night a tag has a pale edge, and a pale string to its piece" {
  set_time_limit(2m)
  tab = start_shift(12)
  lift_from(tab, 9.5, 85)

  // The washing machine's tag is below it, clear of the field's glow.
  expect contrast(tab, 430, 436, 210.0) > 100 and contrast(tab, 443, 450, 201.0) > 100
}
