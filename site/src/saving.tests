// What the game makes of the saves that it finds. crash.tests has what a kill leaves.
import json
import test_tabs { css, open_blank_tab }
import ./rules/lease { lease_on }
import ./steps/player { open_menu, open_weekday }
import ./steps/saves {
  Disk, backup_key, bests_key, lease_key, lease_time_key, muted_key, offers, record_key, start_from,
  written,
}
import ./steps/tenant { ask_for_lease, books, carry_on, morning_of, open_up }

with test_tabs

test "the sound stays off after a reload" {
  tab = open_weekday("Monday")
  tab.click("Mute")
  tab.reload()
  tab.click("Open up on Monday")
  tab.click("Unmute")
  expect tab.is_visible("Mute")
}

test "a lease that can't be read is dropped, with a notice" {
  sound = json.encode(lease_on(3, 2000))
  damaged = each(
    sound[..40],
    "\{}",
    sound.replace(`"number":7`, `"number":0`),
    sound.replace(`"till":2000`, `"till":2001`),
    sound.replace(`"x":660`, `"x":9000000000000`),
    sound.replace(`"towel"`, `"kennel"`),
  )
  notice = "Your saved lease couldn't be read, so it has been dropped."
  tab = morning_of(lease_on(3, 2000))
  tab.store(:local, lease_key, damaged)
  expect tab.is_visible(notice) and not tab.has_text(css("main"), "Carry on")

  tab.reload()
  expect not tab.is_visible(notice)
  tab.close()
  open_blank_tab().store(:local, lease_key, damaged)
  again = open_menu()
  expect again.is_visible(notice)
  ask_for_lease(again, "8")
  expect books(again)[0] == "Lease 8, day 1"
}

// The very text that the game wrote in January 2027. Players still have it, so it's never updated.
const old_lease = `{"id":"b3bb0b6f-0045-493c-81b5-1cc762ab8d19","number":512,"totals":[7000],"is_up":false,"till":3500,"pieces":[{"gear":"tub","laid":{"x":450,"y":270},"at":{"x":450,"y":270}},{"gear":"tub","laid":{"x":450,"y":376},"at":{"x":450,"y":376}},{"gear":"towel","laid":{"x":660,"y":320},"at":{"x":660,"y":320}},{"gear":"umbrella","laid":{"x":523,"y":323},"at":{"x":523,"y":323}},{"gear":"hedge","laid":{"x":533,"y":235},"at":{"x":533,"y":235}}]}`

fn old_backup() -> Text {
  `{"lease":` + old_lease + `,"lease_time":1803891739500,"longest_lease":1,"best":{"monday":-6840}}`
}

fn old_storage() -> Disk {
  var disk = Disk()
  disk[muted_key] = "true"
  disk[lease_key] = old_lease
  disk[lease_time_key] = "1803891739500"
  disk[record_key] = "1"
  disk[bests_key] = `{"best":{"monday":-6840}}`
  disk
}

test "old saves open from local storage, from the backup or from both, and stay as they were" {
  set_time_limit(120s)
  (has_storage, has_backup) = each((true, true), (true, false), (false, true))
  first = open_menu()
  if has_backup { first.store_file(backup_key, old_backup()) }
  first.close()
  tab = start_from(if has_storage { old_storage() } else { Disk() })
  expect offers(tab)
    == ["Carry on lease 512: day 2, $35.00", "Best −$68.40", "Your record is 1 day."]
  carry_on(tab)
  expect tab.texts(css(".shop small"))
    == ["$60.00 · own 2 of 3", "$50.00 · own 1 of 3", "$30.00 · own 1 of 1", "$20.00 · own 1 of 2"]
  open_up(tab)
  expect tab.is_visible(if has_storage { "Unmute" } else { "Mute" })

  var expected = old_storage()
  if not has_storage { _ = expected.swap_remove(muted_key) }
  expect written(tab) == expected and tab.stored_file(backup_key)?.text() == old_backup()
}
