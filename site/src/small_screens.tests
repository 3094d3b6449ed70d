// The layout on a phone that's on its side.
import test_tabs { BrowserTab, css, open_blank_tab, wait }
import ./driver { open_ticket }

with test_tabs

test "on a small phone on its side, the yard has at least half of the height" {
  tab = open_blank_tab()
  if each(false, true) { tab.add_touch_screen() }
  tab.visit("/?shift=12")
  tab.set_frame_rate(5)
  if each(false, true) { open_ticket(tab, "Hangers-on") }
  tab.click(css(".order .primary"))
  for (width, height, least) in [(667, 375, 188.0), (568, 320, 160.0)] {
    tab.resize(width, height)
    wait(200ms)
    expect tab.bounding_box(css("canvas")).height >= least
  }
}
