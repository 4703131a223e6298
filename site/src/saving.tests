// What the game makes of the saves that it finds. crash.tests has the backup.
import json
import test_tabs { css, open_blank_tab }
import ./rules/lease { lease_on }
import ./steps/player { open_menu, open_weekday }
import ./steps/saves { lease_key }
import ./steps/tenant { ask_for_lease, books, morning_of }

with test_tabs

test "the sound stays off after a reload" {
  tab = open_weekday("Monday")
  tab.click("Mute")
  tab.reload()
  tab.click("Open up on Monday")
  tab.click("Unmute")
  expect tab.is_visible("Mute")
}

test "a lease that can't be read is dropped, with a notice" {
  sound = json.encode(lease_on(3, 2000))
  damaged = each(
    sound[..40],
    "\{}",
    sound.replace(`"number":7`, `"number":0`),
    sound.replace(`"till":2000`, `"till":2001`),
    sound.replace(`"x":660`, `"x":9000000000000`),
    sound.replace(`"towel"`, `"kennel"`),
  )
  notice = "Your saved lease couldn't be read, so it has been dropped."
  tab = morning_of(lease_on(3, 2000))
  tab.store(:local, lease_key, damaged)
  expect tab.is_visible(notice) and not tab.has_text(css("main"), "Carry on")

  tab.reload()
  expect not tab.is_visible(notice)
  tab.close()
  open_blank_tab().store(:local, lease_key, damaged)
  again = open_menu()
  expect again.is_visible(notice)
  ask_for_lease(again, "8")
  expect books(again)[0] == "Lease 8, day 1"
}
