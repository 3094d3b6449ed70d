// Pressing the buttons while other fingers are down.
import test_tabs { BrowserTab, css, role, wait }
import ./driver { rows_marked, start_by_touch, top_bar }

with test_tabs

const yard = css("canvas")

fn touch(tab: BrowserTab, target: Str, finger: Int) {
  box = tab.bounding_box(target)
  tab.finger_down(target, box.width / 2.0, box.height / 2.0, finger: finger)
}

// Unlike `tap`, this can be used while a finger is down.
fn tap_with_second_finger(tab: BrowserTab, target: Str) {
  touch(tab, target, 2)
  tab.finger_up(finger: 2)
}

fn shown_current(tab: BrowserTab) -> List<Text> { tab.texts(css(".readout strong")) }

test "Drop and Pause work while a finger rests on the yard or on the fader" {
  tab = start_by_touch("/", 390, 800)
  tab.type("Current", "50")
  touch(tab, each(yard, "Current"), 1)
  expect shown_current(tab) == ["50%"]
  tap_with_second_finger(tab, "Drop")
  wait(1s)
  expect shown_current(tab) == ["0%"]

  tap_with_second_finger(tab, "Pause")
  clock = top_bar(tab)
  wait(2s)
  tab.finger_up()
  wait(2s)
  expect tab.is_visible("Paused") and top_bar(tab) == clock
  tab.tap("Carry on")
  expect shown_current(tab) == ["0%"] and tab.value("Current") == "0"
}

test "the finger in the yard still steers after another has tapped Drop" {
  set_time_limit(2m)
  tab = start_by_touch("/", 390, 800)
  tab.type("Current", "50")
  tab.finger_down(yard, 90.0, 300.0)
  tap_with_second_finger(tab, "Drop")
  expect shown_current(tab) == ["0%"]

  // The view goes along with the trolley, and leaves the blue one behind.
  tab.finger_move(yard, 370.0, 300.0)
  wait(9s)
  expect rows_marked(tab, 12.0).has(0)
}

test "Mute acts once for a tap with a finger on the yard, a tap alone, a click and Enter" {
  tab = start_by_touch("/", 390, 800)
  touch(tab, yard, 1)
  tap_with_second_finger(tab, "Mute")
  tab.finger_up()
  wait(1s)
  expect tab.is_visible("Unmute")
  tab.tap("Unmute")
  wait(1s)
  expect tab.is_visible("Mute")
  tab.click("Mute")
  expect tab.is_visible("Unmute")
  tab.press_in("Unmute", "enter")
  expect tab.is_visible("Mute")
}

test "a press on Pause that slides off it does nothing, even if it ends on another button" {
  tab = start_by_touch("/", 390, 800)
  tab.type("Current", "50")
  if each(false, true) { touch(tab, yard, 1) }
  for (target, y) in [(yard, 200.0), ("Start again", 20.0)] {
    touch(tab, "Pause", 2)
    tab.finger_move(target, 20.0, y, finger: 2)
    tab.finger_up(finger: 2)
    wait(1s)
    expect tab.count(role(:dialog)) == 0 and shown_current(tab) == ["50%"]
  }
}
