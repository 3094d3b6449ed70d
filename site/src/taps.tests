// Pressing the buttons while other fingers are down.
import test_tabs { BrowserTab, css, role, wait }
import ./driver { shown_current, start, top_bar }

with test_tabs

const yard = css("canvas")

fn touch(tab: BrowserTab, target: Str, finger: Int) {
  box = tab.bounding_box(target)
  tab.finger_down(target, box.width / 2.0, box.height / 2.0, finger: finger)
}

// Unlike `tap`, this can be used while a finger is down.
fn tap_with_second_finger(tab: BrowserTab, target: Str) {
  touch(tab, target, 2)
  tab.finger_up(finger: 2)
}

test "Drop and Pause work while a finger rests on the yard or on the fader" {
  tab = start(size: (390, 800), has_touch: true)
  tab.type("Current", "50")
  touch(tab, each(yard, "Current"), 1)
  expect shown_current(tab) == ["50%"]
  tap_with_second_finger(tab, "Drop")
  wait(1s)
  expect shown_current(tab) == ["0%"]

  tap_with_second_finger(tab, "Pause")
  paused_at = top_bar(tab)
  wait(2s)
  tab.finger_up()
  wait(2s)
  expect tab.is_visible("Paused") and top_bar(tab) == paused_at
  tab.tap("Carry on")
  expect shown_current(tab) == ["0%"] and tab.value("Current") == "0"
}

test "the finger in the yard still steers after another has tapped Drop" {
  set_time_limit(2m)
  tab = start(size: (390, 800), has_touch: true)
  tab.type("Current", "50")
  tab.finger_down(yard, 90.0, 300.0)
  tap_with_second_finger(tab, "Drop")
  expect shown_current(tab) == ["0%"]

  // The view goes along with the trolley to the pit, which is much darker than the soil.
  below_ground = tab.bounding_box(yard).height - 62.0
  expect tab.color_at(yard, 240.0, below_ground).g > 35
  tab.finger_move(yard, 370.0, 300.0)
  wait(9s)
  expect tab.color_at(yard, 240.0, below_ground).g < 25
}

test "Mute acts once for a tap with a finger on the yard, a tap alone, a click and Enter" {
  tab = start(size: (390, 800), has_touch: true)
  touch(tab, yard, 1)
  tap_with_second_finger(tab, "Mute")
  tab.finger_up()
  wait(1s)
  expect tab.is_visible("Unmute")
  tab.tap("Unmute")
  wait(1s)
  expect tab.is_visible("Mute")
  tab.click("Mute")
  expect tab.is_visible("Unmute")
  tab.press_in("Unmute", "enter")
  expect tab.is_visible("Mute")
}

test "a press on Pause that slides off it does nothing, even if it ends on another button" {
  tab = start(size: (390, 800), has_touch: true)
  tab.type("Current", "50")
  if each(false, true) { touch(tab, yard, 1) }
  for (target, y) in [(yard, 200.0), ("Start again", 20.0)] {
    touch(tab, "Pause", 2)
    tab.finger_move(target, 20.0, y, finger: 2)
    tab.finger_up(finger: 2)
    wait(1s)
    expect tab.count(role(:dialog)) == 0 and shown_current(tab) == ["50%"]
  }
}

// Each screen has the taps that lead to it, a place for a finger to rest, and its buttons.
const screens: List<(List<Text>, Text, List<Text>)> = [
  ([], yard, ["Drop", "Mute", "Job board", "Start again", "Pause"]),
  ([], css(".advice"), ["Drop"]),
  (["Pause"], css(".order h2"), ["Carry on", "Take this load again", "Clock out", "All jobs"]),
  (["Job board"], css(".board h2"), ["Back", css(".ticket strong", text: "Hangers-on")]),
  (["Pause", "Clock out", "Pause"], css(".slip h2"), ["Try again", "All jobs"]),
]

// The sound's setting outlasts a visit, so it's put back.
fn go_through(tab: BrowserTab, taps: [Text]) {
  if tab.is_visible("Unmute") { tab.press("m") }
  tab.visit("/?shift=12")
  tab.tap("Start the shift")
  tab.type("Current", "50")
  for button in taps {
    wait(600ms)
    tab.tap(button)
  }

  wait(600ms)
}

test "on every screen, a button does the same for a tap with another finger down as for one alone" {
  set_time_limit(10m)
  (taps, resting_place, buttons) = each(screens)
  tab = start(size: (1024, 700), has_touch: true)
  for button in buttons {
    go_through(tab, taps)
    before = tab.screen()
    tab.tap(button)
    alone = tab.screen()
    expect alone != before

    // Either finger can come first, and either can go first.
    for (down, up) in [([1, 2], [2, 1]), ([1, 2], [1, 2]), ([2, 1], [2, 1]), ([2, 1], [1, 2])] {
      go_through(tab, taps)
      for finger in down {
        touch(tab, if finger == 1 { resting_place } else { button }, finger)
      }

      for finger in up { tab.finger_up(finger: finger) }
      expect (button, down, up, tab.screen()) == (button, down, up, alone)
    }
  }
}

test "Drop works while another finger slides over the cab, whichever came first" {
  tab = start(size: (390, 800), has_touch: true)
  tab.type("Current", "50")
  is_drop_first = each(false, true)
  if is_drop_first { touch(tab, "Drop", 2) }
  touch(tab, css(".advice"), 1)
  tab.finger_move(css(".advice"), 20.0, 10.0)
  if not is_drop_first { touch(tab, "Drop", 2) }
  tab.finger_up(finger: 2)
  expect shown_current(tab) == ["0%"]
}

test "a pinch with a finger on a ticket doesn't open its job" {
  tab = start(size: (1024, 700), has_touch: true)
  tab.tap("Job board")
  wait(1s)
  touch(tab, css(".ticket strong", text: "Hangers-on"), 1)
  touch(tab, css(".board h2"), 2)
  tab.finger_move(css(".board h2"), -40.0, -40.0, finger: 2)
  for finger in [1, 2] { tab.finger_up(finger: finger) }
  expect tab.count(css(".board")) == 1
}
