import test_tabs { BrowserTab, css, role, wait }
import ./driver {
  advice, are_apart, has_landed_near, hold, is_blue_at, is_tag_at, lift_from, lift_the_car, send_to,
  start, start_job,
}

with test_tabs

// The numbers on the fader from left to right, none of which may overlap another.
fn numbers(tab: BrowserTab) -> List<Text> {
  (texts, boxes) = (tab.texts(css(".flags b")), tab.bounding_boxes(css(".flags b")))
  expect are_apart(boxes)
  List.filled_by(texts.size, i => i).sorted_by(i => boxes[i].x).map(i => texts[i])
}

test "a flag on the fader marks the current below which the car lets go" {
  set_time_limit(2m)
  tab = start()
  expect tab.count(css(".flag")) == 0
  lift_the_car(tab, 50)
  expect advice(tab) == ["Only the blue one! Carry it to the crusher."]

  // The car is 800 kg, on a grip of 2,700.
  expect tab.name_of(css(".flag")) == "Blue hatchback lets go below 30%"
  (flag, fader) = (tab.bounding_box(css(".flag")), tab.bounding_box("Current"))
  expect ((flag.x + flag.width / 2.0 - fader.x) / fader.width).is_near(0.3, 0.01)
  number = tab.bounding_box(css(".flags b", text: "30"))
  expect (number.x + number.width / 2.0).is_near(flag.x + flag.width / 2.0, 0.5)

  tab.type("Current", "30")
  wait(1s)
  expect is_blue_at(tab, 8.1, 4.85)
  tab.type("Current", "29")
  wait(2s)
  expect has_landed_near(tab, 7.7) and tab.count(css(".flag")) == 0
}

test "a swing shows in the cab, and shakes off a car that was only just held" {
  set_time_limit(2m)
  tab = start()
  lift_the_car(tab, 50)
  tab.type("Current", "31")
  expect tab.texts(css(".swing b")) == ["0%"]
  hold(tab, "right", 1200ms)
  expect tab.texts(css(".swing b")) != ["0%"] and tab.count(css(".flag")) == 0
}

test "easing the fader past each flag sheds that piece and what hangs from it" {
  set_time_limit(2m)
  tab = start_job("Hangers-on")
  send_to(tab, 8.7, 5.0, 12s)
  send_to(tab, 8.7, 1.4, 3s)
  expect advice(tab) == ["The blue hatchback is stuck in the mud, and takes 75% to pull out."]
  tab.type("Current", "90")
  wait(1s)
  send_to(tab, 8.7, 7.5, 4s)

  // A cog hangs from a radiator at the back of the car, and a spring from a drum at the front. The
  // radiator has 115 kg on a strength of 144, the drum 105 on 169, and the car, once they've gone,
  // 800 on 2,700.
  expect numbers(tab) == ["30", "63", "80"]

  // The radiator's tag is out to its left, and not below it, where the cog hangs.
  expect is_tag_at(tab, 4.9, 5.9) and not is_tag_at(tab, 6.7, 4.8) and is_tag_at(tab, 8.9, 5.1)
  tab.resize(390, 800)
  wait(400ms)
  expect numbers(tab) == ["30", "63", "80"]
  heard = [("Radiator", 80), ("Cog", 80), ("Oil drum", 63), ("Spring", 63), ("Blue hatchback", 30)]
  for (piece, need) in heard {
    expect tab.count(role(:img, "{piece} lets go below {need}%")) == 1
  }

  expect advice(tab) == ["Ease the current below 80% to shed the radiator."]
  tab.type("Current", "79")
  wait(400ms)
  expect numbers(tab) == ["30", "63"] and tab.count(css(".flag")) == 3
  tab.type("Current", "40")
  wait(2s)
  expect numbers(tab) == ["30"] and tab.texts(css(".flags b.blue")) == ["30"]
}

test "over the crusher or the manager's car, the cab says to move clear, and the flags stay" {
  set_time_limit(2m)
  tab = start_job("Hangers-on")
  lift_from(tab, 8.7, 100)
  for (x, danger) in [(28.0, "fall in the crusher"), (21.5, "hit the manager's car")] {
    send_to(tab, x, 8.0, 20s)
    expect advice(tab) == ["Clutter could {danger}. Move clear first."]
    expect numbers(tab) == ["30", "63", "80"]
  }
}

test "a number that has no room on a phone is left off the fader, and is still heard" {
  set_time_limit(2m)
  tab = start_job("Hangers-on")
  send_to(tab, 6.5, 5.0, 9s)
  send_to(tab, 6.5, 0.3, 3s)
  tab.type("Current", "100")
  wait(1s)
  send_to(tab, 6.5, 7.0, 6s)

  // The magnet has a radiator, a cog with a spring, and the car with a drum and a spring.
  expect numbers(tab) == ["18", "26", "30", "63"]
  tab.resize(390, 800)
  wait(400ms)
  expect numbers(tab) == ["18", "30", "63"]
  expect tab.count(role(:img, "Cog lets go below 26%")) == 1
}

test "the cab says to catch the swing of a car that has been rushed to the crusher" {
  set_time_limit(2m)
  tab = start()
  lift_the_car(tab, 60)
  send_to(tab, 7.7, 7.0, 3s)
  hold(tab, "right", 5s)
  expect advice(tab) == ["Catch the swing: nudge the trolley the way that the load is leaning."]
}

test "at the start of No ferrous, the cab says to shove the dinghy in" {
  expect advice(start_job("No ferrous"))
    == ["Move the steel out of the way, and then shove the dinghy in with the magnet."]
}
