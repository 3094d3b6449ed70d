import test_tabs { BrowserTab, css, role, wait }
import ./driver { are_apart, open_page, open_ticket, start_shift, top_bar }

with test_tabs

const refusal = "Pick a shift from 1 to 9999."

fn heading(tab: BrowserTab) -> List<Text> { tab.texts(css(".order h2")) }

fn open_night_shift() -> BrowserTab {
  tab = open_page()
  open_ticket(tab, "Night shift")
  tab
}

test "in a new browser, Night shift opens shift 1, with no best result" {
  tab = open_night_shift()
  expect heading(tab) == ["Night shift 1"] and tab.is_visible("No best result yet")
  expect tab.value("Shift number") == "1" and tab.address() == "/?shift=1"
  expect not tab.is_visible(refusal) and not tab.is_visible("Finish within 4:00")
}

test "a number that isn't a shift's is refused, and nothing starts it" {
  tab = open_night_shift()
  for text in ["0", "10000", "1.5", ""] {
    tab.type("Shift number", text)
    expect tab.is_visible(refusal) and tab.is_disabled("Start the shift")
    for key in ["enter", "escape", "escape", "escape"] { tab.press_in("Shift number", key) }
    wait(1400ms)
    expect tab.is_visible(refusal) and top_bar(tab)[0] == "0:00 / 4:00"
  }

  tab.type("Shift number", "9999")
  expect not tab.is_visible(refusal) and heading(tab) == ["Night shift 9999"]
  tab.press("enter")
  wait(1400ms)
  expect top_bar(tab)[0] == "0:01 / 4:00" and tab.count(role(:dialog)) == 0
}

test "the field keeps the focus while a number is typed key by key" {
  tab = open_night_shift()
  tab.type("Shift number", "")
  for key in ["4", "0", "7"] { tab.press(key) }
  expect heading(tab) == ["Night shift 407"] and tab.address() == "/?shift=407"
  expect tab.is_focused("Shift number")
}

test "the address has the open shift, and the board remembers the one last started" {
  tab = open_night_shift()
  tab.type("Shift number", "12")
  tab.click("Start the shift")
  expect top_bar(tab) == ["0:00 / 4:00", "Load 1 of 6", "$0"] and tab.address() == "/?shift=12"

  tab.press("p")
  expect heading(tab) == ["Night shift 12"] and tab.count(role(:field, "Shift number")) == 0
  open_ticket(tab, "First day")
  expect tab.address() == "/" and top_bar(tab) == ["0:00 / 0:40"]

  // Shift 7 is opened and never started.
  tab.visit("/?shift=7")
  expect heading(tab) == ["Night shift 7"] and tab.is_visible("Start the shift")
  tab.visit("/")
  open_ticket(tab, "Night shift")
  expect heading(tab) == ["Night shift 12"] and tab.value("Shift number") == "12"
}

test "a bad number in the address is ignored" {
  tab = open_page()
  for bad in ["abc", "0", "10000", "1.5", ""] {
    tab.visit("/?shift={bad}")
    expect heading(tab) == ["First day"] and tab.address() == "/"
  }
}

test "at any width, a shift's clock, load and pay are in view and clear of the buttons" {
  tab = start_shift(9999)
  for width in [360, 390, 710, 930] {
    tab.resize(width, 800)
    boxes =
      tab.bounding_boxes(css(".clock, .load, .pay, [aria-label='Mute'], [aria-label='Pause']"))
    expect boxes.size == 5 and not tab.overflows_horizontally(css(".game > header"))
    expect are_apart(boxes)
  }
}
