import random
import test_tabs { BrowserTab, css, wait }
import ./driver {
  color_at, go_home, has_landed_near, hold, is_blue_at, is_trolley_at, lift_the_car, pixel,
  point_at, send_to, shown_current, start,
}

with test_tabs

test "the trolley runs while an arrow key is held, and stops when it's let go" {
  tab = start()
  expect is_trolley_at(tab, 3.0)

  // It takes as long to stop as to start, so two seconds at 4 meters a second come to 8.
  hold(tab, "right", 2s)
  wait(3s)
  expect is_trolley_at(tab, 11.0) and not is_trolley_at(tab, 3.0)
}

test "a click sends the magnet to a place, and an arrow key takes over" {
  tab = start()
  send_to(tab, 14.0, 8.0, 6s)
  expect is_trolley_at(tab, 14.0)
  send_to(tab, 30.0, 8.0, 0s)
  tab.press("left")
  wait(3s)
  expect is_trolley_at(tab, 14.0)
}

test "the magnet follows a drag, and not a pointer that's only passing" {
  tab = start()
  point_at(tab, 5.0, 8.0)
  tab.pointer_down()
  point_at(tab, 10.0, 8.0)
  wait(200ms)
  tab.pointer_up()
  point_at(tab, 25.0, 8.0)
  wait(6s)
  expect is_trolley_at(tab, 10.0)
}

test "W and S turn the current by one for a tap, and all the way if they're held" {
  tab = start()
  for key in ["w", "w", "w", "s"] { tab.press(key) }
  expect shown_current(tab) == ["2%"] and tab.value("Current") == "2"
  hold(tab, "w", 3s)
  expect shown_current(tab) == ["100%"]
  hold(tab, "s", 3s)
  expect shown_current(tab) == ["0%"]
}

test "the wheel turns the current" {
  tab = start()
  tab.scroll_by(css("canvas"), 0.0, -100.0)
  expect shown_current(tab) == ["4%"]
}

test "one turn of the wheel is worth 4% at most, and Ctrl+S and Alt+W do nothing" {
  tab = start()
  tab.type("Current", "50")
  tab.scroll_by(css("canvas"), 0.0, -1000.0)
  expect shown_current(tab) == ["54%"]
  tab.scroll_by(css("canvas"), 0.0, 50.0)
  expect shown_current(tab) == ["52%"]
  for keys in ["ctrl+s", "alt+w"] {
    tab.press(keys)
    wait(400ms)
    expect (keys, shown_current(tab)) == (keys, ["52%"])
  }
}

test "the car is lifted, and falls when Drop is pressed" {
  set_time_limit(2m)
  tab = start()
  lift_the_car(tab, 50)
  expect is_blue_at(tab, 8.1, 4.85) and not has_landed_near(tab, 7.7)
  tab.click("Drop")
  wait(2s)
  expect has_landed_near(tab, 7.7) and shown_current(tab) == ["0%"]
}

const yard = css("canvas")

// These pixels are the window's, and the canvas begins below the top bar.
fn below_bar(tab: BrowserTab, y: F64) -> F64 { y - tab.bounding_box(yard).y }

test "a finger that brushes the yard doesn't take the magnet from the one that's steering" {
  set_time_limit(2m)
  tab = start(size: (1024, 700), has_touch: true)
  tab.finger_down(yard, 200.0, below_bar(tab, 250.0))
  tab.finger_down(yard, 700.0, below_bar(tab, 480.0), finger: 2)
  wait(80ms)
  tab.finger_up(finger: 2)
  for second in 0..8 {
    tab.finger_move(yard, if second % 2 == 0 { 140.0 } else { 200.0 }, below_bar(tab, 250.0))
    wait(1s)
  }

  tab.finger_up()
  go_home(tab)
  expect tab.texts(css(".line")) == ["Total $0"]
}

// The place that the magnet is heading for has a cream dot, which is bluer than the sky.
fn is_heading_for(tab: BrowserTab, x: F64) -> Bool { color_at(tab, x, 10.0).b > 200 }

test "however three fingers come and go, the magnet heads for where the steering one last was" {
  set_time_limit(3m)
  tab = start(has_touch: true)
  var rng = random.new(1), down = Set<Int>(), steering: Int? = none, goal: F64? = none
  for _ in 0..60 {
    // Several things can happen between two frames.
    for _ in 0..rng.between(1, 3) {
      (finger, x) = (rng.between(1, 3), F64(rng.between(2, 30)))
      (left, top) = pixel(tab, x, 10.0)
      if not down.has(finger) {
        tab.finger_down(yard, left, top, finger: finger)
        down.add(finger)
        steering = steering else finger
      } else if rng.chance(0.5) {
        tab.finger_move(yard, left, top, finger: finger)
      } else {
        tab.finger_up(finger: finger)
        down.swap_remove(finger)
        if steering == finger { steering = none }
      }

      if steering == finger { goal = x }
    }

    wait(200ms)
    expect goal is some(x) and is_heading_for(tab, x) and not is_heading_for(tab, x + 0.5)
  }
}

test "a finger that came too late doesn't steer once the first has lifted, until it touches again" {
  set_time_limit(2m)
  tab = start(has_touch: true)
  (first, second) = (pixel(tab, 8.0, 8.0), pixel(tab, 14.0, 8.0))
  tab.finger_down(yard, first.0 - 100.0, first.1)
  tab.finger_down(yard, second.0, second.1, finger: 2)
  tab.finger_move(yard, first.0, first.1)
  tab.finger_up()
  wait(6s)
  expect is_trolley_at(tab, 8.0)
  tab.finger_up(finger: 2)
  tab.finger_down(yard, second.0, second.1, finger: 2)
  wait(6s)
  expect is_trolley_at(tab, 14.0)
}
