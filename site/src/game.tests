import test_tabs { BrowserTab, css, role, wait }
import ./driver {
  deliver, give_up, go_home, hold, is_blue_at, is_inside, is_trolley_at, lift_the_car, open_page,
  send_to, shows_receipt, start, start_job,
}

with test_tabs

fn clock(tab: BrowserTab) -> List<Text> { tab.texts(css(".clock b")) }

test "the clock runs only while the job is being worked" {
  tab = open_page()
  wait(2s)
  expect clock(tab) == ["0:00"] and tab.is_visible("Finish within 0:40")
  tab.press("enter")
  wait(3400ms)
  tab.press("p")
  wait(3s)
  expect clock(tab) == ["0:03"] and tab.is_visible("Paused")
  tab.click("Carry on")
  wait(2s)
  expect clock(tab) == ["0:05"] and not tab.is_visible("Paused")
}

test "Escape pauses, and Escape again carries on" {
  tab = start()
  tab.press("escape")
  expect tab.is_visible("Paused")
  tab.press("escape")
  expect not tab.is_visible("Paused")
}

test "a held Escape pauses until it's pressed again, and skips to a receipt that stays up" {
  tab = start()
  tab.key_down("escape")
  for _ in 0..5 {
    tab.key_repeat("escape")
    expect tab.is_visible("Paused")
  }

  tab.key_up("escape")
  wait(3s)
  expect tab.is_visible("Paused") and clock(tab) == ["0:00"]
  tab.press("escape")
  wait(1400ms)
  expect not tab.is_visible("Paused") and clock(tab) == ["0:01"]

  give_up(tab)
  tab.key_down("escape")
  for _ in 0..5 {
    tab.key_repeat("escape")
    expect shows_receipt(tab)
  }

  tab.key_up("escape")
  expect shows_receipt(tab)
}

test "a key that's let go during a pause isn't still held afterward" {
  tab = start()
  tab.key_down("right")
  tab.click("Pause")
  tab.key_up("right")
  tab.click("Carry on")
  wait(2s)
  expect is_trolley_at(tab, 3.0)
}

test "Space drops the load, even when a button has the focus" {
  tab = start()
  tab.type("Current", "60")
  tab.focus("Pause")
  tab.press("space")
  expect tab.value("Current") == "0" and not tab.is_visible("Paused")
}

test "starting again puts back the car, the crane, the current and the clock" {
  set_time_limit(2m)
  tab = start()
  lift_the_car(tab, 50)
  tab.press("r")
  wait(400ms)
  expect is_blue_at(tab, 8.1, 0.55) and is_trolley_at(tab, 3.0)
  expect tab.value("Current") == "0" and clock(tab) == ["0:00"]
}

test "a clean job gets a receipt with one line and three stars" {
  set_time_limit(2m)
  tab = start()
  lift_the_car(tab, 50)
  deliver(tab)
  expect tab.texts(css(".line")) == ["Blue hatchback $500", "Total $500"]
  expect tab.count(role(:img, "Earned")) == 3 and clock(tab) == ["0:28"]
  tab.press("enter")
  expect tab.texts(css("h2")) == ["Hangers-on"] and tab.is_visible("Start the job")
}

test "clutter is on the receipt too, with a line for each piece in the order that it went in" {
  set_time_limit(2m)
  tab = start()
  send_to(tab, 13.8, 7.0, 9s)
  send_to(tab, 13.8, 2.0, 3s)

  // This takes the heap under the magnet and the spring beside it, and leaves the tire.
  tab.type("Current", "100")
  wait(1s)
  send_to(tab, 13.8, 7.0, 3s)
  deliver(tab)
  send_to(tab, 7.7, 7.0, 12s)
  lift_the_car(tab, 50)
  deliver(tab)
  lines = tab.texts(css(".lines li"))
  expect lines[..4].sorted() == ["Cog −$40", "Oil drum −$40", "Oil drum −$40", "Spring −$25"]
  expect lines[4..] == ["Blue hatchback $500"] and tab.texts(css(".total")) == ["Total $355"]
  expect tab.texts(css(".goals li"))
    == ["☆ Crush only the blue one", "★ Leave the manager's car alone", "☆ Finish within 0:40"]
}

test "a long receipt has every line, with the manager's car among them" {
  set_time_limit(3m)
  tab = start_job("Hangers-on")

  // Three pieces come from each side of the blue one, which 70% leaves in the mud.
  for x in [5.2, 12.4] {
    send_to(tab, x, 6.0, 11s)
    send_to(tab, x, 1.5, 3s)
    tab.type("Current", "70")
    wait(1s)
    send_to(tab, x, 7.0, 3s)
    send_to(tab, 28.0, 7.0, 12s)
    tab.press("space")
  }

  // Three more are shoved in along the ground.
  send_to(tab, 12.2, 4.0, 11s)
  send_to(tab, 12.2, 0.5, 3s)
  send_to(tab, 27.0, 0.5, 10s)

  send_to(tab, 8.7, 5.0, 14s)
  send_to(tab, 8.7, 1.4, 3s)
  tab.type("Current", "100")
  wait(1s)
  send_to(tab, 8.7, 7.0, 3s)
  deliver(tab)

  // Of the job's fourteen pieces, that leaves the fridge, the crate, the washer and a radiator.
  expect tab.texts(css(".lines li")) == [
    "Radiator −$40", "Cog −$40", "Spring −$25", "Cog −$40", "Oil drum −$40", "Spring −$25",
    "Manager's car −$9,000", "Copper boiler −$60", "Tire −$25", "Blue hatchback $500",
  ]
  expect tab.texts(css(".sums .line")) == ["Upsetting the manager −$150", "Total −$8,945"]
  expect tab.texts(css(".remark")) == ["See me in my office."]
}

test "clocking out after bumping the manager's car gets a bill and no stars" {
  set_time_limit(2m)
  tab = start()
  send_to(tab, 21.5, 7.0, 7s)
  hold(tab, "down", 4s)
  give_up(tab)
  wait(3s)
  expect tab.is_visible("Nothing went in the crusher.") and tab.count(role(:img, "Missed")) == 3
  expect tab.texts(css(".line")) == ["Upsetting the manager −$150", "Total −$150"]
  tab.click("Try again")
  expect clock(tab) == ["0:00"] and tab.count(role(:dialog)) == 0
}

test "a job that's waiting for a car to land takes no more current, and then gets its receipt" {
  set_time_limit(2m)
  tab = start()
  lift_the_car(tab, 50)
  give_up(tab)
  wait(1600ms)
  tab.press("space")
  wait(600ms)
  tab.type("Current", "80")
  wait(200ms)
  expect tab.value("Current") == "0" and not tab.is_visible("Nothing went in the crusher.")
  wait(3s)
  expect tab.is_visible("Nothing went in the crusher.")
}

test "a drop that comes just too late doesn't throw away the receipt" {
  tab = start()
  give_up(tab)
  wait(2400ms)
  expect shows_receipt(tab)
  tab.press("space")
  expect shows_receipt(tab)
}

test "the receipt stays up through any key that's held or pressed for the job, until Enter" {
  set_time_limit(2m)
  keys = ["space", "left", "right", "up", "down", "w", "s", "p", "r", "l", "j", "m"]
  tab = start()
  give_up(tab)
  for key in keys[..7] { tab.key_down(key) }
  wait(3s)
  for key in keys[..7] {
    tab.key_repeat(key)
    tab.key_up(key)
    expect (key, shows_receipt(tab)) == (key, true)
  }

  for key in keys {
    tab.press(key)
    expect (key, shows_receipt(tab)) == (key, true)
  }

  tab.press("enter")
  expect clock(tab) == ["0:00"] and tab.count(role(:dialog)) == 0
}

type Screen = work_order | job | ending | pause_sheet | receipt | board

// Sets the first job out afresh, from any screen, and goes on to another. In the yard the current
// is on, so that a drop shows.
fn bring_up(tab: BrowserTab, screen: Screen) {
  if tab.count(role(:dialog)) == 0 { tab.press("p") }
  if tab.count(role(:dialog, "Job board")) == 0 { tab.press_in("All jobs", "enter") }
  tab.press_in(css(".ticket:first-child"), "enter")
  if screen != :work_order { tab.press("enter") }
  match screen {
    :work_order => {}
    :job => tab.press("w")
    :ending => {
      give_up(tab)
      tab.press("w")
    }
    :pause_sheet => tab.press("p")
    :receipt => go_home(tab)
    :board => tab.press("j")
  }
}

test "on every screen, a key that's held acts once, and its repeats do nothing" {
  set_time_limit(3m)
  places: List<(Screen, Text)> = [
    (:work_order, "All jobs"), (:job, "Drop"), (:job, "Pause"), (:ending, "Pause"),
    (:pause_sheet, "Carry on"), (:receipt, "Try again"), (:board, "Back"),
  ]
  tab = start()
  tab.set_frame_rate(1)
  for (screen, target) in places {
    for key in ["enter", "escape", "space"] {
      bring_up(tab, screen)
      tab.focus(target)
      before = tab.screen()
      tab.key_down(key)
      at_first = tab.screen()
      for _ in 0..2 {
        tab.key_repeat(key)
        expect (target, key, tab.screen()) == (target, key, at_first)
      }

      // Space presses a button as it's let go, and the others act as they go down.
      tab.key_up(key)
      expect (target, key, at_first != before) == (target, key, tab.screen() == at_first)
    }
  }
}

test "on a short screen, the receipt opens at its top, with its buttons in view" {
  tab = start()
  tab.resize(740, 340)
  give_up(tab)
  wait(4s)
  for target in [css(".slip h2"), "Try again"] {
    expect is_inside(tab.bounding_box(target), tab.bounding_box(css(".slip")))
  }
}

type Exit = key(Text) | button(Text) | hide_tab

test "whichever way a job is left once it has begun to end, its receipt comes first" {
  set_time_limit(2m)
  exits: List<Exit> = [
    :key("r"), :key("j"), :key("p"), :key("escape"), :button("Start again"), :button("Job board"),
    :button("Pause"), :hide_tab,
  ]
  tab = start()
  for exit in exits {
    give_up(tab)
    match exit {
      :key(key) => tab.press(key)
      :button(label) => tab.click(label)
      :hide_tab => {
        tab.hide()
        tab.show()
      }
    }

    expect (exit, shows_receipt(tab)) == (exit, true)
    tab.click("Try again")
  }
}

test "a car that's still falling when the player skips to the receipt is on it" {
  set_time_limit(2m)
  tab = start()
  lift_the_car(tab, 50)
  send_to(tab, 28.0, 7.0, 14s)
  give_up(tab)
  tab.press("space")
  tab.press("j")
  expect tab.texts(css(".line")) == ["Blue hatchback $500", "Total $500"]
}

test "leaving the tab pauses the job, and forgets a key whose release is never heard" {
  tab = start()
  tab.key_down("right")
  tab.hide()
  tab.show()
  expect tab.is_visible("Paused")
  tab.click("Carry on")
  wait(2s)
  expect is_trolley_at(tab, 3.0)
}

test "clicking about at random breaks nothing" {
  set_time_limit(2m)
  start().run_random_steps(40)
}
