import test_tabs { BrowserTab, css, wait }
import ./driver { has_landed_near, hold, is_blue_at, lift_the_car, start }

with test_tabs

fn advice(tab: BrowserTab) -> List<Text> { tab.texts(css(".advice")) }

test "a flag on the fader marks the current below which the car lets go" {
  tab = start()
  expect tab.count(css(".flag")) == 0
  lift_the_car(tab, 50)
  expect advice(tab) == ["Only the blue one! Carry it to the crusher."]

  // The car is 800 kg, on a grip of 2,700.
  expect tab.name_of(css(".flag")) == "Blue hatchback lets go below 30%"
  (flag, fader) = (tab.bounding_box(css(".flag")), tab.bounding_box("Current"))
  expect ((flag.x + flag.width / 2.0 - fader.x) / fader.width).is_near(0.3, 0.01)

  tab.type("Current", "30")
  wait(1s)
  expect is_blue_at(tab, 8.1, 4.85)
  tab.type("Current", "29")
  wait(2s)
  expect has_landed_near(tab, 7.7) and tab.count(css(".flag")) == 0
}

test "a swing shows in the cab, and shakes off a car that was only just held" {
  tab = start()
  lift_the_car(tab, 50)
  tab.type("Current", "31")
  expect tab.texts(css(".swing b")) == ["0%"]
  hold(tab, "right", 1200ms)
  expect tab.texts(css(".swing b")) != ["0%"] and tab.count(css(".flag")) == 0
}
