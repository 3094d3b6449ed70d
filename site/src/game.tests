// The clock, and the keys and buttons that lead from one phase of a job to the next.
import test_tabs { BrowserTab, becomes_true, css, role, wait }
import ./driver {
  clock, give_up, go_home, is_blue_at, is_trolley_at, lift_the_car, open_page, send_to,
  shows_receipt, start,
}

with test_tabs

test "the clock runs only while the job is being worked" {
  tab = open_page()
  wait(2s)
  expect clock(tab) == ["0:00"] and tab.is_visible("Finish within 0:40")
  tab.press("enter")
  wait(3400ms)
  tab.press("p")
  wait(3s)
  expect clock(tab) == ["0:03"] and tab.is_visible("Paused")
  tab.click("Carry on")
  wait(2s)
  expect clock(tab) == ["0:05"] and not tab.is_visible("Paused")
}

test "in First day, the clock has its usual color at 0:40, and is marked as late at 0:41" {
  set_time_limit(2m)
  tab = start()
  expect becomes_true(41s, () => clock(tab) == ["0:40"])
  expect tab.count(css(".clock.late")) == 0
  wait(1s)
  expect clock(tab) == ["0:41"] and tab.count(css(".clock.late")) == 1
}

test "Escape on the receipt brings up the board, and Back brings the same receipt again" {
  tab = start()
  go_home(tab)
  receipt = tab.screen()
  tab.press("escape")
  expect tab.count(role(:dialog, "Job board")) == 1 and not shows_receipt(tab)
  tab.click("Back")
  expect tab.screen() == receipt and tab.texts(css(".total")) == ["Total $0"]
}

test "Escape pauses, and Escape again carries on" {
  tab = start()
  tab.press("escape")
  expect tab.is_visible("Paused")
  tab.press("escape")
  expect not tab.is_visible("Paused")
}

test "a held Escape pauses until it's pressed again, and skips to a receipt that stays up" {
  tab = start()
  tab.key_down("escape")
  for _ in 0..5 {
    tab.key_repeat("escape")
    expect tab.is_visible("Paused")
  }

  tab.key_up("escape")
  wait(3s)
  expect tab.is_visible("Paused") and clock(tab) == ["0:00"]
  tab.press("escape")
  wait(1400ms)
  expect not tab.is_visible("Paused") and clock(tab) == ["0:01"]

  give_up(tab)
  tab.key_down("escape")
  for _ in 0..5 {
    tab.key_repeat("escape")
    expect shows_receipt(tab)
  }

  tab.key_up("escape")
  expect shows_receipt(tab)
}

test "a key that's let go during a pause isn't still held afterward" {
  tab = start()
  tab.key_down("right")
  tab.click("Pause")
  tab.key_up("right")
  tab.click("Carry on")
  wait(2s)
  expect is_trolley_at(tab, 3.0)
}

test "Space drops everything, even when a button has the focus" {
  tab = start()
  tab.type("Current", "60")
  tab.focus("Pause")
  tab.press("space")
  expect tab.value("Current") == "0" and not tab.is_visible("Paused")
}

test "starting again puts back the car, the crane, the current and the clock" {
  set_time_limit(2m)
  tab = start()
  lift_the_car(tab, 50)
  tab.press("r")
  wait(400ms)
  expect is_blue_at(tab, 8.1, 0.55) and is_trolley_at(tab, 3.0)
  expect tab.value("Current") == "0" and clock(tab) == ["0:00"]
}

test "a job that's waiting for a car to land takes no more current, and then gets its receipt" {
  set_time_limit(2m)
  tab = start()
  lift_the_car(tab, 50)
  give_up(tab)
  wait(1600ms)
  tab.press("space")
  wait(600ms)
  tab.type("Current", "80")
  wait(200ms)
  expect tab.value("Current") == "0" and not tab.is_visible("Nothing went in the crusher.")
  wait(3s)
  expect tab.is_visible("Nothing went in the crusher.")
}

test "a drop that comes just too late doesn't throw away the receipt" {
  tab = start()
  give_up(tab)
  wait(2400ms)
  expect shows_receipt(tab)
  tab.press("space")
  expect shows_receipt(tab)
}

test "the receipt stays up through any key that's held or pressed for the job, until Enter" {
  set_time_limit(2m)
  keys = ["space", "left", "right", "up", "down", "w", "s", "p", "r", "l", "j", "m"]
  tab = start()
  give_up(tab)
  for key in keys[..7] { tab.key_down(key) }
  wait(3s)
  for key in keys[..7] {
    tab.key_repeat(key)
    tab.key_up(key)
    expect (key, shows_receipt(tab)) == (key, true)
  }

  for key in keys {
    tab.press(key)
    expect (key, shows_receipt(tab)) == (key, true)
  }

  tab.press("enter")
  expect clock(tab) == ["0:00"] and tab.count(role(:dialog)) == 0
}

type Screen = work_order | job | ending | pause_sheet | receipt | board

// Sets the first job out afresh, from any screen, and goes on to another. In the yard the current
// is on, so that a drop shows.
fn bring_up(tab: BrowserTab, screen: Screen) {
  if tab.count(role(:dialog)) == 0 { tab.press("p") }
  if tab.count(role(:dialog, "Job board")) == 0 { tab.press_in("All jobs", "enter") }
  tab.press_in(css(".ticket:first-child"), "enter")
  if screen != :work_order { tab.press("enter") }
  match screen {
    :work_order => {}
    :job => tab.press("w")
    :ending => {
      give_up(tab)
      tab.press("w")
    }
    :pause_sheet => tab.press("p")
    :receipt => go_home(tab)
    :board => tab.press("j")
  }
}

test "on every screen, a key that's held acts once, and its repeats do nothing" {
  set_time_limit(3m)
  places: List<(Screen, Text)> = [
    (:work_order, "All jobs"), (:job, "Drop"), (:job, "Pause"), (:ending, "Pause"),
    (:pause_sheet, "Carry on"), (:receipt, "Try again"), (:board, "Back"),
  ]
  tab = start()
  tab.set_frame_rate(1)
  for (screen, target) in places {
    for key in ["enter", "escape", "space"] {
      bring_up(tab, screen)
      tab.focus(target)
      before = tab.screen()
      tab.key_down(key)
      at_first = tab.screen()
      for _ in 0..2 {
        tab.key_repeat(key)
        expect (target, key, tab.screen()) == (target, key, at_first)
      }

      // Space presses a button as it's let go, and the others act as they go down.
      tab.key_up(key)
      expect (target, key, at_first != before) == (target, key, tab.screen() == at_first)
    }
  }
}

type Exit = key(Text) | button(Text) | hide_tab

test "whichever way a job is left once it has begun to end, its receipt comes first" {
  set_time_limit(2m)
  exits: List<Exit> = [
    :key("r"), :key("j"), :key("p"), :key("escape"), :button("Start again"), :button("Job board"),
    :button("Pause"), :hide_tab,
  ]
  tab = start()
  for exit in exits {
    give_up(tab)
    match exit {
      :key(key) => tab.press(key)
      :button(label) => tab.click(label)
      :hide_tab => {
        tab.hide()
        tab.show()
      }
    }

    expect (exit, shows_receipt(tab)) == (exit, true)
    tab.click("Try again")
  }
}

test "a car that's still falling when the player skips to the receipt is on it" {
  set_time_limit(2m)
  tab = start()
  lift_the_car(tab, 50)
  send_to(tab, 28.0, 7.0, 14s)
  give_up(tab)
  tab.press("space")
  tab.press("j")
  expect tab.texts(css(".line")) == ["Blue hatchback $500", "Total $500"]
}

test "leaving the tab pauses the job, and forgets a key whose release is never heard" {
  tab = start()
  tab.key_down("right")
  tab.hide()
  tab.show()
  expect tab.is_visible("Paused")
  tab.click("Carry on")
  wait(2s)
  expect is_trolley_at(tab, 3.0)
}

test "clicking about at random breaks nothing" {
  set_time_limit(2m)
  start().run_random_steps(40)
}
