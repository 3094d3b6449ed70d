// What's painted in the yard to tell the player something. A test can't read the canvas's words, so
// these look for lettering of the right color.
import test_tabs { BrowserTab, becomes_true, wait }
import ./driver {
  advice, color_at, crush_alone, is_blue_at, land_on_the_manager, lift_from, lift_the_car, send_to,
  start, start_job, start_shift, top_bar,
}

with test_tabs

const ink = (36, 23, 25)
const cream = (255, 243, 220)
const red = (255, 81, 64)
const yellow = (255, 217, 138)

fn rgb_at(tab: BrowserTab, x: F64, y: F64) -> (Int, Int, Int) {
  color = color_at(tab, x, y)
  (color.r, color.g, color.b)
}

// The colors every 4 cm along a level line.
fn row(tab: BrowserTab, left: F64, right: F64, y: F64) -> List<(Int, Int, Int)> {
  List.filled_by(
    ((right - left) / 0.04).to_int_clamped(),
    i => rgb_at(tab, left + F64(i) * 0.04, y),
  )
}

test "in Hangers-on, the radiator's tag is dark down to 85% and red at 84%, and the car's is dark" {
  set_time_limit(2m)
  tab = start_job("Hangers-on")
  lift_from(tab, 8.7, 100)
  wait(15s)
  for (current, radiators) in [(100, ink), (85, ink), (84, red)] {
    tab.type("Current", "{current}")
    wait(400ms)

    // These points are just above the tags' numbers.
    expect (current, rgb_at(tab, 5.32, 7.49), rgb_at(tab, 8.85, 6.86)) == (current, radiators, ink)
  }
}

fn office_window(tab: BrowserTab) -> (Int, Int, Int) { rgb_at(tab, 19.5, 4.6) }

// The shout is in ink, in a cream bubble over the office.
fn is_manager_shouting(tab: BrowserTab) -> Bool {
  rgb_at(tab, 20.5, 6.48) == cream and row(tab, 19.5, 20.5, 6.07).any(color => color.0 < 90)
}

test "the office turns red and the manager shouts at the alarm, until the next load comes" {
  set_time_limit(2m)
  tab = start_shift(12)
  wait(400ms)
  expect office_window(tab) == yellow and not is_manager_shouting(tab)
  land_on_the_manager(tab)
  expect office_window(tab) == red and is_manager_shouting(tab)
  send_to(tab, 22.1, 9.0, 3s)
  expect office_window(tab) == red
  crush_alone(tab, 9.5)
  expect top_bar(tab)[1..] == ["Load 2 of 6", "$350"]
  expect office_window(tab) == yellow and not is_manager_shouting(tab)
}

// In how many frames of eight, which make one bob of the arrow, a place is blue.
fn frames_blue_at(tab: BrowserTab, x: F64, y: F64) -> Int {
  var count = 0
  for _ in 0..8 {
    wait(200ms)
    if is_blue_at(tab, x, y) { count += 1 }
  }

  count
}

// The price is in cream, on a plate of ink that's over the crusher's sign.
fn shows_pay(tab: BrowserTab) -> Bool {
  colors = row(tab, 27.4, 28.8, 2.7)
  colors.has(ink) and colors.any(color => color.2 > 200)
}

test "an arrow bobs over the blue car until it's picked up, and its price shows as it's crushed" {
  set_time_limit(2m)
  tab = start()
  expect frames_blue_at(tab, 7.8, 2.03) == 8 and 0 < frames_blue_at(tab, 7.8, 1.85) < 8

  // The arrow would show between the magnet's chains.
  lift_the_car(tab, 50)
  expect frames_blue_at(tab, 7.85, 6.42) == 0 and frames_blue_at(tab, 7.8, 2.03) == 0

  send_to(tab, 28.0, 7.0, 14s)
  tab.press("space")
  expect not shows_pay(tab)
  expect becomes_true(3s, () => advice(tab) == ["That's the end of the job."])
  wait(200ms)
  expect shows_pay(tab)
}
