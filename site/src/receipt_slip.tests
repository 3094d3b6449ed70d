// What the receipt says, first for a job and then for a night shift, and the bests that it leaves.
import test_tabs { BrowserTab, css, role, wait }
import ./driver {
  clock, crush_alone, deliver, drop_over_crusher, give_up, go_home, hold, is_inside,
  land_on_the_manager, lift_from, lift_the_car, open_page, send_to, start, start_job, start_shift,
  top_bar, window_box,
}

with test_tabs

test "a clean job gets a receipt with one line and three stars" {
  set_time_limit(2m)
  tab = start()
  lift_the_car(tab, 50)
  deliver(tab)
  expect tab.texts(css(".line")) == ["Blue hatchback $500", "Total $500"]
  expect tab.count(role(:img, "Earned")) == 3 and clock(tab) == ["0:28"]
  tab.press("enter")
  expect tab.texts(css("h2")) == ["Hangers-on"] and tab.is_visible("Start the job")
}

test "clutter is on the receipt too, with a line for each piece in the order that it went in" {
  set_time_limit(2m)
  tab = start()
  send_to(tab, 13.8, 7.0, 9s)
  send_to(tab, 13.8, 2.0, 3s)

  // This takes the heap under the magnet and the spring beside it, and leaves the tire.
  tab.type("Current", "100")
  wait(1s)
  send_to(tab, 13.8, 7.0, 3s)
  deliver(tab)
  send_to(tab, 7.7, 7.0, 12s)
  lift_the_car(tab, 50)
  deliver(tab)
  lines = tab.texts(css(".lines li"))
  expect lines[..4].sorted() == ["Cog −$40", "Oil drum −$40", "Oil drum −$40", "Spring −$25"]
  expect lines[4..] == ["Blue hatchback $500"] and tab.texts(css(".total")) == ["Total $355"]
  expect tab.texts(css(".goals li"))
    == ["☆ Crush only the blue one", "★ Leave the manager's car alone", "☆ Finish within 0:40"]
}

test "a long receipt has every line, with the manager's car among them" {
  set_time_limit(3m)
  tab = start_job("Hangers-on")

  // Three pieces come from each side of the blue one, which 70% leaves in the mud.
  for x in [5.2, 12.4] {
    send_to(tab, x, 6.0, 11s)
    send_to(tab, x, 1.5, 3s)
    tab.type("Current", "70")
    wait(1s)
    send_to(tab, x, 7.0, 3s)
    send_to(tab, 28.0, 7.0, 12s)
    tab.press("space")
  }

  // Three more are shoved in along the ground.
  send_to(tab, 12.2, 4.0, 11s)
  send_to(tab, 12.2, 0.5, 3s)
  send_to(tab, 27.0, 0.5, 10s)

  send_to(tab, 8.7, 5.0, 14s)
  send_to(tab, 8.7, 1.4, 3s)
  tab.type("Current", "100")
  wait(1s)
  send_to(tab, 8.7, 7.0, 3s)
  deliver(tab)

  // Of the job's fourteen pieces, that leaves the fridge, the crate, the washer and a radiator.
  expect tab.texts(css(".lines li")) == [
    "Radiator −$40", "Cog −$40", "Spring −$25", "Cog −$40", "Oil drum −$40", "Spring −$25",
    "Manager's car −$9,000", "Copper boiler −$60", "Tire −$25", "Blue hatchback $500",
  ]
  expect tab.texts(css(".sums .line")) == ["Upsetting the manager −$150", "Total −$8,945"]
  expect tab.texts(css(".remark")) == ["See me in my office."]
}

test "clocking out after bumping the manager's car gets a bill and no stars" {
  set_time_limit(2m)
  tab = start()
  send_to(tab, 21.5, 7.0, 7s)
  hold(tab, "down", 4s)
  give_up(tab)
  wait(3s)
  expect tab.is_visible("Nothing went in the crusher.") and tab.count(role(:img, "Missed")) == 3
  expect tab.texts(css(".line")) == ["Upsetting the manager −$150", "Total −$150"]
  tab.click("Try again")
  expect clock(tab) == ["0:00"] and tab.count(role(:dialog)) == 0
}

test "on a short screen, the receipt opens at its top, with its buttons in view" {
  tab = start()
  tab.resize(740, 340)
  give_up(tab)
  wait(4s)
  for target in [css(".slip h2"), "Try again"] {
    expect is_inside(tab.bounding_box(target), tab.bounding_box(css(".slip")))
  }
}

fn outcome(tab: BrowserTab) -> List<Text> { tab.texts(css(".outcome p")) }

test "shift 1 is cleared for $3,000, which is a best that's kept, and Enter opens shift 2" {
  set_time_limit(10m)
  tab = start_shift(1)
  for done, x in [6.5, 12.3, 2.9, 9.2, 7.4, 7.9] {
    expect top_bar(tab)[1..] == ["Load {done + 1} of 6", dollars(500 * done)]
    crush_alone(tab, x)
  }

  wait(2s)
  expect tab.texts(css(".slip header p")) == ["Night shift 1 · 3:16"]
  cars = ["hatchback", "van", "sedan", "van", "sedan", "hatchback"]
  expect tab.texts(css(".line")) == cars.map(car => "Blue {car} $500") + ["Total $3,000"]
  expect outcome(tab) == ["6 of 6 blue ones", "Best: $3,000 in 3:16", "New best"]
  expect tab.is_visible("A perfect night. Go home to bed.") and tab.count(css(".goals")) == 0
  tab.press("enter")
  expect tab.texts(css("h2")) == ["Night shift 2"] and tab.is_visible("No best result yet")
  expect tab.address() == "/?shift=2"

  tab.reload()
  tab.type("Shift number", "1")
  expect tab.is_visible("Best: $3,000 in 3:16")
}

test "a worse result leaves the best as it was, and stars from before the night shift are kept" {
  set_time_limit(2m)
  records = `{"bests":{"First day":{"stars":3,"seconds":28}}}`
  wages = `{"bests":[[12,{"pay":2935,"seconds":200}]]}`
  tab = open_page(address: "/?shift=12", saved: [("records", records), ("shift_records", wages)])
  expect tab.is_visible("Best: $2,935 in 3:20")
  tab.click("Start the shift")
  crush_alone(tab, 9.5)
  go_home(tab)
  expect outcome(tab) == ["1 of 6 blue ones", "Best: $2,935 in 3:20"]

  tab.click("Next shift")
  expect tab.texts(css("h2")) == ["Night shift 13"] and tab.is_visible("No best result yet")
  tab.click("All jobs")
  results = tab.texts(css(".result"))
  expect results[0] == "★★★ 0:28" and results[8] == "$2,935 in 3:20"
  expect tab.stored(:local, "records") == records
}

fn bump_the_manager(tab: BrowserTab) {
  land_on_the_manager(tab)
  send_to(tab, 22.1, 9.0, 3s)
}

test "the alarms are on one line, and the top bar has their charges as they come" {
  set_time_limit(3m)
  tab = start_shift(12)
  bump_the_manager(tab)
  bump_the_manager(tab)
  expect top_bar(tab)[2] == "−$150"
  crush_alone(tab, 9.5)
  expect top_bar(tab)[1..] == ["Load 2 of 6", "$350"]
  bump_the_manager(tab)
  go_home(tab)
  expect tab.texts(css(".line"))
    == ["Blue van $500", "Upsetting the manager ×2 −$300", "Total $200"]
  expect outcome(tab)[0] == "1 of 6 blue ones" and top_bar(tab)[2] == "$200"
}

test "crushing the manager's car ends the shift, and with no blue one nothing is saved" {
  set_time_limit(2m)
  tab = start_shift(12)
  lift_from(tab, 22.1, 85)
  deliver(tab)
  expect tab.texts(css(".line"))
    == ["Manager's car −$9,000", "Upsetting the manager ×1 −$150", "Total −$9,150"]
  expect outcome(tab) == ["0 of 6 blue ones", "No best result yet"]
  expect tab.stored(:local, "shift_records") is none
}

test "shift 1 follows 9999" {
  set_time_limit(2m)
  tab = start_shift(9999)
  crush_alone(tab, 8.0)
  go_home(tab)
  tab.click("Next shift")
  expect tab.texts(css("h2")) == ["Night shift 1"] and tab.address() == "/?shift=1"
}

// Whether something is wholly inside the slip, which is itself on a phone's screen.
fn is_in_view(tab: BrowserTab, target: Str, screen_height: Int) -> Bool {
  slip = tab.bounding_box(css(".slip"))
  expect is_inside(slip, window_box(390, screen_height))
  is_inside(tab.bounding_box(target), slip)
}

test "on a phone, a long receipt can be scrolled to its first line, its total and its buttons" {
  set_time_limit(10m)
  tab = start_shift(5210)
  for x in [7.9, 12.8, 9.3, 8.1, 7.9, 7.1] {
    lift_from(tab, x, 100)
    drop_over_crusher(tab)
    wait(4s)
  }

  wait(6s)
  expect tab.count(css(".lines li")) == 25
    and tab.texts(css(".total")) == ["Total {top_bar(tab)[2]}"]

  // A line is 22 pixels high, so the second screen is as short for these 25 as the first is for 36.
  (first, total) = (css(".lines li:first-child"), css(".total"))
  for height in [800, 800 - 11 * 22] {
    tab.resize(390, height)
    tab.scroll_by(css(".slip"), 0.0, -2000.0)
    expect is_in_view(tab, first, height) and not is_in_view(tab, css(".remark"), height)
    tab.scroll_by(css(".slip"), 0.0, 2000.0)
    for target in [total, css(".remark"), "Next shift", "Try again", "All jobs"] {
      expect is_in_view(tab, target, height)
    }

    expect not tab.bounding_box(css(".slip footer")).overlaps(tab.bounding_box(total))
    expect not tab.overflows_horizontally(css(".slip"))
  }
}
