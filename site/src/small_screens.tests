// The layout on a phone that's on its side.
import test_tabs { BoundingBox, BrowserTab, css, open_blank_tab, wait }
import ./driver {
  advice, dip_as_advised, lift_from, open_ticket, start, start_by_touch, start_shift,
}

with test_tabs

test "on a small phone on its side, the yard has at least half of the height" {
  tab = open_blank_tab()
  if each(false, true) { tab.add_touch_screen() }
  tab.visit("/?shift=12")
  tab.set_frame_rate(5)
  if each(false, true) { open_ticket(tab, "Hangers-on") }
  tab.click(css(".order .primary"))
  for (width, height, least) in [(667, 375, 188.0), (568, 320, 160.0)] {
    tab.resize(width, height)
    wait(200ms)
    expect tab.bounding_box(css("canvas")).height >= least
  }
}

fn is_inside(box: BoundingBox, outer: BoundingBox) -> Bool {
  outer.x <= box.x
    and box.x + box.width <= outer.x + outer.width + 0.01
    and outer.y <= box.y
    and box.y + box.height <= outer.y + outer.height + 0.01
}

test "on any phone on its side, the yard has half of the height, and all of the cab is in view" {
  set_time_limit(3m)
  tab = if each(false, true) { start_by_touch("/?shift=28", 1100, 560) } else { start_shift(28) }
  lift_from(tab, 10.1, 100)
  dip_as_advised(tab)

  // No advice in a shift is longer than this.
  expect advice(tab)
    == ["The washing machine holds on better than the blue one. Set them down, and move it first."]
  for width in [568, 600, 640, 667, 704, 705, 740, 844, 932] {
    for height in [320, 375, 430] {
      tab.resize(width, height)
      wait(200ms)
      screen = BoundingBox { x: 0.0, y: 0.0, width: F64(width), height: F64(height) }
      expect (width, height, tab.bounding_box(css("canvas")).height >= screen.height / 2.0)
        == (width, height, true)
      parts = tab.bounding_boxes(css(".game > header, canvas, .cab > *"))
      expect parts.size == 7 and parts.all(part => is_inside(part, screen))

      // A wider cab has the swing, which comes last, in the padding at the advice's end.
      apart = parts[..if width > 704 { 6 } else { 7 }]
      expect apart.all(part => apart.count(other => other.overlaps(part)) == 1)
      expect tab.bounding_boxes(css(".flags b"))
        .all(box => is_inside(box, tab.bounding_box(css(".fader"))))
      expect not tab.overflows_horizontally(css("html, .cab > *, .game > header"))
      expect is_inside(tab.bounding_box(css("body")), screen)
    }
  }
}

test "an upright phone and a wide window keep their own layouts" {
  tab = start()
  for (width, height, yard) in [(390, 800, 581.0), (1100, 560, 414.0)] {
    tab.resize(width, height)
    wait(200ms)
    expect tab.bounding_box(css("canvas")).height.is_near(yard, 1.0)
  }
}
