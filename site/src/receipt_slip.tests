// The receipts of night shifts, and the best results that they leave.
import test_tabs { BrowserTab, css, wait }
import ./driver {
  crush_alone, deliver, drop_over_crusher, go_home, is_inside, lift_from, open_page, send_to,
  start_shift, top_bar, window_box,
}

with test_tabs

fn outcome(tab: BrowserTab) -> List<Text> { tab.texts(css(".outcome p")) }

test "shift 1 is cleared for $3,000, which is a best that's kept, and Enter opens shift 2" {
  set_time_limit(10m)
  tab = start_shift(1)
  for done, x in [6.5, 12.3, 2.9, 9.2, 7.4, 7.9] {
    expect top_bar(tab)[1..] == ["Load {done + 1} of 6", dollars(500 * done)]
    crush_alone(tab, x)
  }

  wait(2s)
  expect tab.texts(css(".slip header p")) == ["Night shift 1 · 3:16"]
  cars = ["hatchback", "van", "sedan", "van", "sedan", "hatchback"]
  expect tab.texts(css(".line")) == cars.map(car => "Blue {car} $500") + ["Total $3,000"]
  expect outcome(tab) == ["6 of 6 blue ones", "Best: $3,000 in 3:16", "New best"]
  expect tab.is_visible("A perfect night. Go home to bed.") and tab.count(css(".goals")) == 0
  tab.press("enter")
  expect tab.texts(css("h2")) == ["Night shift 2"] and tab.is_visible("No best result yet")
  expect tab.address() == "/?shift=2"

  tab.reload()
  tab.type("Shift number", "1")
  expect tab.is_visible("Best: $3,000 in 3:16")
}

test "a worse result leaves the best as it was, and stars from before the night shift are kept" {
  set_time_limit(2m)
  records = `{"bests":{"First day":{"stars":3,"seconds":28}}}`
  wages = `{"bests":[[12,{"pay":2935,"seconds":200}]]}`
  tab = open_page(address: "/?shift=12", saved: [("records", records), ("shift_records", wages)])
  expect tab.is_visible("Best: $2,935 in 3:20")
  tab.click("Start the shift")
  crush_alone(tab, 9.5)
  go_home(tab)
  expect outcome(tab) == ["1 of 6 blue ones", "Best: $2,935 in 3:20"]

  tab.click("Next shift")
  expect tab.texts(css("h2")) == ["Night shift 13"] and tab.is_visible("No best result yet")
  tab.click("All jobs")
  results = tab.texts(css(".result"))
  expect results[0] == "★★★ 0:28" and results[8] == "$2,935 in 3:20"
  expect tab.stored(:local, "records") == records
}

test "the alarms are on one line, and the top bar has their charges as they come" {
  set_time_limit(3m)
  tab = start_shift(12)
  bump_the_manager(tab)
  bump_the_manager(tab)
  expect top_bar(tab)[2] == "−$150"
  crush_alone(tab, 9.5)
  expect top_bar(tab)[1..] == ["Load 2 of 6", "$350"]
  bump_the_manager(tab)
  go_home(tab)
  expect tab.texts(css(".line"))
    == ["Blue van $500", "Upsetting the manager ×2 −$300", "Total $200"]
  expect outcome(tab)[0] == "1 of 6 blue ones" and top_bar(tab)[2] == "$200"
}

// In shift 12, the manager's car is parked at 22.3.
fn bump_the_manager(tab: BrowserTab) {
  send_to(tab, 22.1, 8.0, 9s)
  send_to(tab, 22.1, 0.5, 3s)
  send_to(tab, 22.1, 9.0, 3s)
}

test "crushing the manager's car ends the shift, and with no blue one nothing is saved" {
  set_time_limit(2m)
  tab = start_shift(12)
  lift_from(tab, 22.1, 85)
  deliver(tab)
  expect tab.texts(css(".line"))
    == ["Manager's car −$9,000", "Upsetting the manager ×1 −$150", "Total −$9,150"]
  expect outcome(tab) == ["0 of 6 blue ones", "No best result yet"]
  expect tab.stored(:local, "shift_records") is none
}

test "shift 1 follows 9999" {
  set_time_limit(2m)
  tab = start_shift(9999)
  crush_alone(tab, 8.0)
  go_home(tab)
  tab.click("Next shift")
  expect tab.texts(css("h2")) == ["Night shift 1"] and tab.address() == "/?shift=1"
}

// Whether something is wholly inside the slip, which is itself on a phone's screen.
fn is_in_view(tab: BrowserTab, target: Str, screen_height: Int) -> Bool {
  slip = tab.bounding_box(css(".slip"))
  expect is_inside(slip, window_box(390, screen_height))
  is_inside(tab.bounding_box(target), slip)
}

test "on a phone, a long receipt can be scrolled to its first line, its total and its buttons" {
  set_time_limit(10m)
  tab = start_shift(5210)
  for x in [7.9, 12.8, 9.3, 8.1, 7.9, 7.1] {
    lift_from(tab, x, 100)
    drop_over_crusher(tab)
    wait(4s)
  }

  wait(6s)
  expect tab.count(css(".lines li")) == 25
    and tab.texts(css(".total")) == ["Total {top_bar(tab)[2]}"]

  // A line is 22 pixels high, so the second screen is as short for these 25 as the first is for 36.
  (first, total) = (css(".lines li:first-child"), css(".total"))
  for height in [800, 800 - 11 * 22] {
    tab.resize(390, height)
    tab.scroll_by(css(".slip"), 0.0, -2000.0)
    expect is_in_view(tab, first, height) and not is_in_view(tab, css(".remark"), height)
    tab.scroll_by(css(".slip"), 0.0, 2000.0)
    for target in [total, css(".remark"), "Next shift", "Try again", "All jobs"] {
      expect is_in_view(tab, target, height)
    }

    expect not tab.bounding_box(css(".slip footer")).overlaps(tab.bounding_box(total))
    expect not tab.overflows_horizontally(css(".slip"))
  }
}
