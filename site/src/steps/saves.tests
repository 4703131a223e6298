// What the browser keeps, as the page tests read it and write it. The keys are spelled out here,
// and not taken from the game, since what players have saved is under just these.
import json
import test_tabs { BrowserTab }
import ../rules/lease { Lease }

pub const lease_key = "wet-dogs.lease"
pub const lease_time_key = "wet-dogs.lease-time"
pub const record_key = "wet-dogs.longest-lease"
pub const bests_key = "wet-dogs.records"
pub const backup_key = "wet-dogs.backup"

pub fn lease_text(tab: BrowserTab) -> Text? { tab.stored(:local, lease_key) }

pub fn stored_lease(tab: BrowserTab) -> Lease { json.decode<Lease>(lease_text(tab) else "") }

// As another tab would save it. This one may miss the news.
pub fn store_lease(tab: BrowserTab, lease: Lease, is_heard: Bool = true) {
  tab.store(:local, lease_key, json.encode(lease), is_heard: is_heard)
}

pub fn has_stored_bests(tab: BrowserTab) -> Bool { tab.stored(:local, bests_key) is not none }
