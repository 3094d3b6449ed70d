import test_tabs
import ./driver { start }

with test_tabs

test "muting is remembered, and M undoes it" {
  tab = start()
  tab.click("Mute")
  tab.reload()
  tab.click("Start the job")
  expect tab.is_visible("Unmute")
  tab.press("m")
  expect tab.is_visible("Mute")
}
