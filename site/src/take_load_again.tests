// Taking a night shift's load again, on the page.
import test_tabs { BrowserTab, becomes_true, css, role, wait }
import ./driver {
  advice, color_at, crush_alone, dip_as_advised, drop_over_crusher, give_up, go_home, hold,
  is_blue_at, is_inside, is_trolley_at, lift_from, open_page, open_ticket, scrap, send_to, start,
  start_shift, top_bar, window_box,
}

with test_tabs

const take_again = "Take this load again"

fn buttons(tab: BrowserTab) -> List<Text> { tab.texts(css(".order footer button")) }

test "L puts the van back in the mud and the crane at its start, and the clock runs on" {
  set_time_limit(2m)
  tab = start_shift(12)
  wait(1s)
  at_first = scrap(tab)
  lift_from(tab, 9.5, 85)
  dip_as_advised(tab)
  send_to(tab, 2.5, 9.0, 8s)
  send_to(tab, 2.5, 0.5, 4s)
  tab.type("Current", "10")
  expect becomes_true(15s, () => top_bar(tab)[0] == "0:40 / 4:00")
  expect is_blue_at(tab, 1.5, 2.4) and scrap(tab) != at_first

  tab.press("l")
  expect top_bar(tab) == ["0:40 / 4:00", "Load 1 of 6", "$0"] and tab.value("Current") == "0"
  wait(1s)
  expect scrap(tab) == at_first and is_trolley_at(tab, 3.0)
  expect top_bar(tab)[0] == "0:41 / 4:00" and tab.count(role(:dialog)) == 0

  send_to(tab, 9.5, 9.0, 11s)
  send_to(tab, 9.5, 0.5, 3s)
  expect advice(tab) == ["The blue van is stuck in the mud, and takes 75% to pull out."]
}

test "the pause sheet takes load 3 again, L takes load 4 again twice, and R goes back to load 1" {
  set_time_limit(5m)
  tab = start_shift(1)
  for x in [6.5, 12.3] { crush_alone(tab, x) }
  third = scrap(tab)
  lift_from(tab, 2.9, 85)
  send_to(tab, 20.0, 9.0, 7s)
  expect tab.count(css(".flag")) > 0 and scrap(tab) != third
  tab.press("p")
  tab.click(take_again)
  expect tab.count(role(:dialog)) == 0 and top_bar(tab)[1..] == ["Load 3 of 6", "$1,000"]
  expect tab.value("Current") == "0" and tab.count(css(".flag")) == 0
  wait(1s)
  expect scrap(tab) == third and is_trolley_at(tab, 28.0)

  // A load takes a moment to settle, each time.
  crush_alone(tab, 2.9)
  wait(3s)
  fourth = scrap(tab)
  for x in [9.2, 6.0] {
    lift_from(tab, x, 100)
    expect scrap(tab) != fourth
    tab.press("l")
    wait(3s)
    expect scrap(tab) == fourth and top_bar(tab)[1..] == ["Load 4 of 6", "$1,500"]
  }

  tab.press("r")
  expect top_bar(tab) == ["0:00 / 4:00", "Load 1 of 6", "$0"]
}

test "the current goes back to what it was when the load came, and a held key is let go" {
  set_time_limit(2m)
  tab = start_shift(12)
  lift_from(tab, 9.5, 85)
  dip_as_advised(tab)
  drop_over_crusher(tab)
  tab.type("Current", "12")
  expect becomes_true(5s, () => top_bar(tab)[1] == "Load 2 of 6")
  tab.type("Current", "70")
  tab.key_down("left")
  wait(2s)
  tab.press("l")
  wait(1s)
  expect tab.value("Current") == "12" and is_trolley_at(tab, 28.0)
}

test "clutter that was crushed stays off the yard and on the receipt, once" {
  set_time_limit(2m)
  tab = start_shift(203)
  lift_from(tab, 8.6, 85)
  drop_over_crusher(tab)
  expect becomes_true(3s, () => top_bar(tab)[2] == "$435")
  tab.press("l")
  wait(3s)

  // The crane is back left of the wall, so the next load waits.
  expect not is_blue_at(tab, 8.6, 0.6) and top_bar(tab)[1..] == ["Load 1 of 6", "$435"]
  hold(tab, "right", 6s)
  expect top_bar(tab)[1] == "Load 2 of 6"
  go_home(tab)
  expect tab.count(css(".lines li")) == 3 and tab.texts(css(".total")) == ["Total $435"]
}

// In shift 12, the manager's white car is parked at 22.3.
fn is_car_by_its_sign(tab: BrowserTab) -> Bool { color_at(tab, 21.1, 0.87).b > 180 }

fn shove_the_manager(tab: BrowserTab) {
  send_to(tab, 18.6, 8.0, 11s)
  send_to(tab, 18.6, 0.5, 4s)
  send_to(tab, 21.0, 0.5, 5s)
  send_to(tab, 21.0, 9.0, 4s)
}

test "L puts the manager's car back, and neither sets off the alarm nor resets it" {
  set_time_limit(3m)
  tab = start_shift(12)
  wait(1s)
  tab.press("l")
  wait(1s)
  expect is_car_by_its_sign(tab) and top_bar(tab)[2] == "$0"
  shove_the_manager(tab)
  expect not is_car_by_its_sign(tab) and top_bar(tab)[2] == "−$150"
  tab.press("l")
  wait(1s)
  expect is_car_by_its_sign(tab) and top_bar(tab)[2] == "−$150"
  shove_the_manager(tab)
  expect not is_car_by_its_sign(tab) and top_bar(tab)[2] == "−$150"
  crush_alone(tab, 9.5)
  go_home(tab)
  expect tab.texts(css(".line"))
    == ["Blue van $500", "Upsetting the manager ×1 −$150", "Total $350"]
}

test "a magnet that was swinging at the manager's car when the load came doesn't hit it after L" {
  set_time_limit(4m)
  (height, current) = each((1.5, 0), (2.5, 85))
  tab = start_shift(12)
  lift_from(tab, 9.5, 85)
  dip_as_advised(tab)
  send_to(tab, 28.0, 9.0, 14s)
  send_to(tab, 28.0, height, 4s)
  tab.press("space")
  wait(1s)
  tab.key_down("left")
  tab.type("Current", "{current}")
  expect becomes_true(5s, () => top_bar(tab)[1] == "Load 2 of 6")
  hold(tab, "up", 1600ms)
  tab.key_up("left")
  wait(10s)
  expect top_bar(tab)[2] == "$500"
  for _ in 0..2 {
    tab.press("l")
    for _ in 0..10 {
      wait(1s)
      expect top_bar(tab)[2] == "$500" and tab.texts(css(".swing b")) == ["0%"]
    }

    expect tab.value("Current") == "{current}"
  }
}

// It's found by its amber eye, which is a meter above its middle.
fn is_magnet_at(tab: BrowserTab, x: F64, y: F64) -> Bool {
  color = color_at(tab, x, y + 1.0)
  color.r > 220 and color.b < 140
}

test "a magnet that was still and 9 meters up over the crusher comes back there" {
  set_time_limit(2m)
  tab = start_shift(12)
  send_to(tab, 12.0, 9.0, 3s)
  expect not is_magnet_at(tab, 3.0, 7.5)
  tab.press("l")
  wait(1s)
  expect is_magnet_at(tab, 3.0, 7.5) and is_trolley_at(tab, 3.0)
  crush_alone(tab, 9.5)
  hold(tab, "left", 2s)
  expect not is_magnet_at(tab, 28.0, 9.0)
  tab.press("l")
  wait(1s)
  expect is_magnet_at(tab, 28.0, 9.0) and is_trolley_at(tab, 28.0)
}

test "a shift with a load taken again can be a new best, and its time has the seconds lost" {
  set_time_limit(10m)
  tab = start_shift(1)
  wait(10s)
  tab.press("l")
  for x in [6.5, 12.3, 2.9, 9.2, 7.4, 7.9] { crush_alone(tab, x) }
  wait(2s)

  // The same play takes 3:16 with no wait.
  expect tab.texts(css(".outcome p")) == ["6 of 6 blue ones", "Best: $3,000 in 3:26", "New best"]
}

test "once the shift has begun to end, L skips to the receipt, which stays up" {
  set_time_limit(2m)
  tab = start_shift(12)
  crush_alone(tab, 9.5)
  expect top_bar(tab)[1] == "Load 2 of 6"
  give_up(tab)
  wait(1s)
  for _ in 0..2 {
    tab.press("l")
    expect tab.is_visible("1 of 6 blue ones") and tab.texts(css(".total")) == ["Total $500"]
  }
}

test "in a job or in overtime, L does nothing, even in the ending, and nothing offers it" {
  set_time_limit(2m)
  tab = start()
  for title in ["First day", "Overtime"] {
    tab.press("p")
    open_ticket(tab, title)
    tab.click("Start the job")
    tab.type("Current", "20")
    tab.key_down("right")
    wait(1s)
    tab.press("l")
    wait(1s)
    tab.key_up("right")
    wait(2s)
    expect tab.value("Current") == "20" and is_trolley_at(tab, 11.0)
    tab.press("p")
    expect buttons(tab) == ["Carry on", "Clock out", "All jobs"]
    expect not tab.has_text(css(".order"), "load again")
    tab.click("Clock out")
    tab.press("l")
    expect tab.count(role(:dialog)) == 0
  }
}

test "a shift's instructions mention L, and only its pause sheet has the button" {
  tab = open_page(address: "/?shift=12")
  expect tab.has_text(css(".order dl"), "L takes this load again.")
  tab.press("l")
  expect buttons(tab) == ["Start the shift", "All jobs"]
  tab.click("Start the shift")
  tab.press("p")
  tab.press("l")
  expect buttons(tab) == ["Carry on", take_again, "Clock out", "All jobs"]
}

test "on a phone, all four buttons of a shift's pause sheet are in view" {
  tab = start(address: "/?shift=12", size: (390, 800), has_touch: each(false, true))
  tab.click("Pause")
  wait(1s)
  (sheet, boxes) = (tab.bounding_box(css(".order")), tab.bounding_boxes(css(".order button")))
  expect is_inside(sheet, window_box(390, 800))
  expect boxes.size == 4 and boxes.all(box => is_inside(box, sheet))
}
