// Recovering from a crash. A browser writes local storage to disk up to a minute late, but it
// writes a file at once, so a file has a second copy of what's saved.
import browser
import json { Json }
import ./rules/lease { Lease }
import ./rules/week { Day }
import ./saved

const key = "wet-dogs.backup"

// `lease_time` is when its lease was saved, in milliseconds, and `longest_lease` is the record.
data Backup {
  lease: Lease? = none,
  lease_time: Int = 0,
  longest_lease: Int = 0,
  best: Map<Text, i32> = Map(),
}

Backup is Json { is_saved = true }

// No lease is offered or replaced until this is true. A file that's refused counts as read.
pub var has_been_read = false

// This runs as the page opens, and again after each save.
task follow_saves {
  restart on saved.last_lease, saved.record, saved.bests

  reconcile()
}

// Leaves both local storage and the backup with the newer of all that they have.
action reconcile() {
  queue if running

  found = await read_file()

  // This tab may have missed another's save.
  saved.read_lease_again()
  if found is some(backup) { restore(backup) }
  @has_been_read = true

  // A slot whose save has failed no longer follows other tabs, so its value may be an old one.
  if found is some(backup) and not saved.has_failed_to_save_lease {
    mend_lease_time(backup)
    await bring_up_to_date(backup)
  }
}

// Takes from the backup whatever a crash has lost.
fn restore(backup: Backup) {
  if backup.lease_time > saved.lease_time { saved.put_back_lease(backup.lease, backup.lease_time) }

  // These only ever rise, so the higher is the newer.
  if backup.longest_lease > saved.record { saved.raise_record(backup.longest_lease) }
  for day in Day.all {
    if backup.best.get(day.name) is some(cents) { saved.raise_best(day, cents) }
  }
}

// An earlier version of the game saves a lease without its time.
fn mend_lease_time(backup: Backup) {
  if saved.last_lease != backup.lease and saved.lease_time == backup.lease_time {
    saved.note_lease_time()
  }
}

fn bring_up_to_date(backup: Backup) {
  latest = Backup {
    lease: saved.last_lease,
    lease_time: saved.lease_time,
    longest_lease: saved.record,
    best: saved.bests,
  }

  if latest != backup { await write_file(latest) }
}

// It's empty if it's missing or damaged, and none if the browser won't say what's there.
fn read_file() -> Backup? {
  match await Storage.get_file(key) {
    :found(file) => {
      text = await Files.read_text(file) else return Backup {}
      json.try_decode<Backup>(text) else Backup {}
    }
    :missing => Backup {}
    :failed(_) => none
  }
}

// If this fails, local storage still has everything, and the next save tries again.
fn write_file(backup: Backup) {
  _ = await Storage.set_file(key, File([json.encode(backup)], key))
}
