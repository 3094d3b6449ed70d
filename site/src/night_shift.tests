// A night shift as it's played on the page, from one load to the next.
import test_tabs { becomes_true, css, role, wait }
import ./driver {
  advice, crush_alone, dip_as_advised, drop_over_crusher, hold, is_trolley_at, lift_from,
  rows_marked, scrap, send_to, start_shift, top_bar,
}

with test_tabs

const keep_right = "Keep right of the wall for the next load."

test "the pay comes as the crusher takes things, and the next load waits out a pause" {
  set_time_limit(2m)

  // Shift 203's first car has a spring at one end and an oil drum at the other.
  tab = start_shift(203)
  lift_from(tab, 8.6, 85)
  drop_over_crusher(tab)
  expect becomes_true(3s, () => advice(tab) == [keep_right])
  wait(1s)
  tab.press("p")
  wait(5s)
  expect tab.is_visible("Paused") and top_bar(tab) == ["0:30 / 4:00", "Load 1 of 6", "$435"]

  tab.click("Carry on")
  wait(600ms)
  expect top_bar(tab)[1] == "Load 1 of 6"
  wait(400ms)
  expect top_bar(tab) == ["0:31 / 4:00", "Load 2 of 6", "$435"] and tab.count(role(:dialog)) == 0
  tab.resize(390, 800)
  wait(400ms)
  expect rows_marked(tab, 12.0) == [0]
}

test "no load comes while the magnet is left of the wall" {
  set_time_limit(2m)
  tab = start_shift(12)
  lift_from(tab, 9.5, 85)
  dip_as_advised(tab)
  drop_over_crusher(tab)
  hold(tab, "left", 4s)
  wait(6s)
  expect top_bar(tab)[1..] == ["Load 1 of 6", "$500"] and advice(tab) == [keep_right]

  // The trolley is at 12, and gets to the wall's far side a second and three quarters later.
  tab.key_down("right")
  wait(1600ms)
  expect top_bar(tab)[1] == "Load 1 of 6"
  wait(800ms)
  expect top_bar(tab)[1] == "Load 2 of 6" and advice(tab) != [keep_right]
}

test "starting again during the third load puts the yard back as it first was" {
  set_time_limit(3m)
  tab = start_shift(1)
  wait(1s)
  at_first = scrap(tab)
  for x in [6.5, 12.3] { crush_alone(tab, x) }
  expect top_bar(tab)[1..] == ["Load 3 of 6", "$1,000"] and scrap(tab) != at_first
  tab.press("r")
  expect top_bar(tab) == ["0:00 / 4:00", "Load 1 of 6", "$0"]
  wait(1s)
  expect scrap(tab) == at_first and is_trolley_at(tab, 3.0)
}

test "at 4:00 the clock stops, and the car that's dropped a second later is paid for" {
  set_time_limit(10m)
  tab = start_shift(1)
  for x in [6.5, 12.3, 2.9] { crush_alone(tab, x) }
  lift_from(tab, 9.2, 85)
  dip_as_advised(tab)
  send_to(tab, 28.0, 9.0, 110s)
  expect becomes_true(20s, () => advice(tab) == ["That's the end of the shift."])
  wait(1s)
  tab.press("space")
  wait(5s)
  expect tab.texts(css(".slip header p")) == ["Night shift 1 · 4:00"]
  expect tab.is_visible("4 of 6 blue ones") and tab.texts(css(".total")) == ["Total $2,000"]
  expect top_bar(tab) == ["4:00 / 4:00", "Load 4 of 6", "$2,000"]
}

test "clicking about at random in a shift breaks nothing" {
  set_time_limit(2m)
  start_shift(12).run_random_steps(40)
}
