// What the game makes of the saves that it finds. crash.tests has the backup.
import test_tabs
import ./steps/player { open_weekday }

with test_tabs

test "the sound stays off after a reload" {
  tab = open_weekday("Monday")
  tab.click("Mute")
  tab.reload()
  tab.click("Open up on Monday")
  tab.click("Unmute")
  expect tab.is_visible("Mute")
}
