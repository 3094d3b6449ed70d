// The layout on a phone that's on its side.
import test_tabs { css, wait }
import ./driver {
  advice, are_apart, dip_as_advised, is_inside, lift_from, open_page, open_ticket, start,
  window_box,
}

with test_tabs

test "on a small phone on its side, the yard has at least half of the height" {
  tab = open_page(address: "/?shift=12", has_touch: each(false, true))
  if each(false, true) { open_ticket(tab, "Hangers-on") }
  tab.click(css(".order .primary"))
  for (width, height, least) in [(667, 375, 188.0), (568, 320, 160.0)] {
    tab.resize(width, height)
    wait(200ms)
    expect tab.bounding_box(css("canvas")).height >= least
  }
}

// The browser lays things out in fractions of a pixel, which don't add up exactly.
const rounding = 0.01

test "on any phone on its side, the yard has half of the height, and all of the cab is in view" {
  set_time_limit(3m)
  tab = start(address: "/?shift=28", has_touch: each(false, true))
  lift_from(tab, 10.1, 100)
  dip_as_advised(tab)

  // No advice in a shift is longer than this.
  expect advice(tab)
    == ["The washing machine holds on better than the blue one. Set them down, and move it first."]
  for width in [568, 600, 640, 667, 704, 705, 740, 844, 932] {
    for height in [320, 375, 430] {
      tab.resize(width, height)
      wait(200ms)
      screen = window_box(width, height)
      expect (width, height, tab.bounding_box(css("canvas")).height >= screen.height / 2.0)
        == (width, height, true)
      parts = tab.bounding_boxes(css(".game > header, canvas, .cab > *"))
      expect parts.size == 7 and parts.all(part => is_inside(part, screen, slack: rounding))

      // A wider cab has the swing, which comes last, in the padding at the advice's end.
      expect are_apart(parts[..if width > 704 { 6 } else { 7 }])
      expect tab.bounding_boxes(css(".flags b"))
        .all(box => is_inside(box, tab.bounding_box(css(".fader")), slack: rounding))
      expect not tab.overflows_horizontally(css("html, .cab > *, .game > header"))
      expect is_inside(tab.bounding_box(css("body")), screen, slack: rounding)
    }
  }
}

test "an upright phone and a wide window keep their own layouts" {
  tab = start()
  for (width, height, yard) in [(390, 800, 581.0), (1100, 560, 414.0)] {
    tab.resize(width, height)
    wait(200ms)
    expect tab.bounding_box(css("canvas")).height.is_near(yard, 1.0)
  }
}
