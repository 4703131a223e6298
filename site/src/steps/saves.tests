// What the browser keeps, as the page tests read it and write it. The keys are spelled out here,
// and not taken from the game, since what players have saved is under just these.
import json
import test_tabs { BrowserTab, css, open_blank_tab }
import ../rules/lease { Lease }
import ./player { open_menu }

pub const lease_key = "wet-dogs.lease"
pub const lease_time_key = "wet-dogs.lease-time"
pub const record_key = "wet-dogs.longest-lease"
pub const bests_key = "wet-dogs.records"
pub const muted_key = "wet-dogs.is-muted"
pub const backup_key = "wet-dogs.backup"

pub fn lease_text(tab: BrowserTab) -> Text? { tab.stored(:local, lease_key) }

pub fn stored_lease(tab: BrowserTab) -> Lease { json.decode<Lease>(lease_text(tab) else "") }

// As another tab would save it. This one may miss the news.
pub fn store_lease(tab: BrowserTab, lease: Lease, is_heard: Bool = true) {
  tab.store(:local, lease_key, json.encode(lease), is_heard: is_heard)
}

pub fn has_stored_bests(tab: BrowserTab) -> Bool { tab.stored(:local, bests_key) is not none }

// A browser writes its local storage to disk up to a minute late. This is what it last wrote.
pub type Disk = Map<Text, Text>

pub fn written(tab: BrowserTab) -> Disk {
  Map.of(tab.stored_keys(:local), key => (key, tab.stored(:local, key) else panic("it's listed")))
}

pub fn start_from(disk: Disk) -> BrowserTab {
  blank = open_blank_tab()
  for key in blank.stored_keys(:local) { blank.store(:local, key, none) }
  for key, text in disk { blank.store(:local, key, text) }
  blank.close()
  open_menu(width: 320, height: 320)
}

// The lease that the menu offers, Monday's best and the record.
pub fn offers(tab: BrowserTab) -> List<Text> {
  tab.texts(css(".actions button + button, .days li:first-child small:last-child, .record"))
}
