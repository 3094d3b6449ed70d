import test_tabs { BrowserTab, css, wait }
import ./driver {
  deliver, go_home, is_blue_at, lift_from, lift_the_car, open_page, open_ticket, scrap, send_to,
  start, start_job,
}

with test_tabs

fn results(tab: BrowserTab) -> List<Text> { tab.texts(css(".result")) }

test "a finished job is on the board, and a reload goes on from the next" {
  set_time_limit(2m)
  tab = start()
  lift_the_car(tab, 50)
  deliver(tab)
  tab.click("All jobs")
  expect results(tab)[..2] == ["★★★ 0:28", "Not done yet"]
  tab.click("Back")
  tab.click("Next job")
  expect tab.texts(css("h2")) == ["Hangers-on"]
  tab.reload()
  expect tab.texts(css("h2")) == ["Hangers-on"]
}

test "a job that's won is saved, even if the player leaves while the crusher is still chewing" {
  set_time_limit(2m)
  tab = start()
  lift_the_car(tab, 50)
  send_to(tab, 28.0, 7.0, 14s)
  tab.press("space")
  wait(2s)
  expect tab.is_visible("That's the end of the job.") and tab.count(css(".slip")) == 0
  tab.press("r")
  tab.reload()
  tab.click("All jobs")
  expect results(tab)[0] == "★★★ 0:28"
}

test "the board shows each job's own stars and time" {
  tab = open_page(saved: [("records", `{"bests":{"Hangers-on":{"stars":1,"seconds":75}}}`)])
  expect tab.texts(css("h2")) == ["First day"]
  tab.click("All jobs")
  expect results(tab)[..3] == ["Not done yet", "★☆☆ 1:15", "Not done yet"]
}

test "records that can't be read count as none" {
  tab = open_page(saved: [("records", `{"bests":{"First day":{"stars":9,"seconds":1}}}`)])
  tab.click("All jobs")
  expect results(tab).all(result => result == "Not done yet")
}

test "the board pauses a job, and choosing another sets that one out" {
  tab = start()
  tab.type("Current", "40")
  tab.press("j")
  tab.click("Back")
  expect tab.is_visible("Paused")
  open_ticket(tab, "Reserved parking")
  wait(400ms)
  expect tab.texts(css("h2")) == ["Reserved parking"] and is_blue_at(tab, 12.8, 1.3)
  tab.click("Start the job")
  expect tab.value("Current") == "0"
}

test "after the last job comes overtime" {
  titles = [
    "First day", "Hangers-on", "Bottom of the pile", "Reserved parking", "Gone fishing",
    "No ferrous", "Friday afternoon",
  ]
  bests = titles.map(title => `"` + title + `":{"stars":2,"seconds":50}`).join(",")
  tab = open_page(saved: [("records", `{"bests":{` + bests + "}}")])
  expect tab.texts(css("h2")) == ["Overtime"]
}

test "with the blue one crushed in Friday afternoon, Next job opens overtime" {
  set_time_limit(2m)
  tab = start_job("Friday afternoon")

  // A yellow hatchback has to come off the blue one first.
  lift_from(tab, 9.1, 40)
  send_to(tab, 2.8, 4.0, 9s)
  tab.press("space")
  lift_from(tab, 9.3, 100)
  deliver(tab)
  tab.click("Next job")
  expect tab.texts(css("h2")) == ["Overtime"]
}

fn heap_after_a_second(tab: BrowserTab) -> List<(Int, Int, Int)> {
  wait(1s)
  scrap(tab)
}

test "in overtime, R and Try again set out the same heap, and the board sets out another" {
  set_time_limit(2m)
  tab = start_job("Overtime")
  at_first = heap_after_a_second(tab)
  lift_from(tab, 9.5, 100)
  expect scrap(tab) != at_first
  tab.press("r")
  expect heap_after_a_second(tab) == at_first

  go_home(tab)
  tab.click("Try again")
  expect heap_after_a_second(tab) == at_first

  tab.press("p")
  open_ticket(tab, "Overtime")
  tab.click("Start the job")
  expect heap_after_a_second(tab) != at_first
}
