// README.md's steps for a newcomer, followed as they're written.
import test_tabs { becomes_true, css, role, wait }
import ./driver { advice, send_to, shows_receipt, start }

with test_tabs

// The magnet starts 7.5 meters up. The car's roof runs from 6.75 to 8.3, and the crusher's sign has
// its middle at 28.
test "the README's steps lead to First day's $500 receipt, though the clicks are a little off" {
  set_time_limit(3m)
  (x, height, current, over_crusher) =
    each((7.5, 7.5, 45, 28.0), (6.9, 7.0, 41, 27.7), (8.2, 8.0, 49, 28.3))
  tab = start()
  send_to(tab, x, height, 8s)
  send_to(tab, x, 1.4, 4s)
  expect advice(tab) == ["The blue hatchback takes 33% to lift."]
  tab.type("Current", "{current}")
  wait(400ms)
  expect advice(tab) == ["Only the blue one! Carry it to the crusher."]
  send_to(tab, x, height, 3s)
  send_to(tab, over_crusher, height, 0s)
  expect becomes_true(20s, () => advice(tab) == ["Drop it!"])
  wait(400ms)
  tab.press("space")
  expect becomes_true(6s, () => shows_receipt(tab))
  expect tab.texts(css(".line")) == ["Blue hatchback $500", "Total $500"]
  expect tab.count(role(:img, "Earned")) == 3
}
