// A second copy of what's saved. A browser writes local storage to disk up to a minute late, but it
// writes a file at once.
import browser
import json { Json }
import ./rules/lease { Lease }

const key = "wet-dogs.backup"

// `lease_time` is when its lease was saved, in milliseconds.
pub data Backup {
  lease: Lease? = none,
  lease_time: Int = 0,
  longest_lease: Int = 0,
  best: Map<Text, i32> = Map(),
}

Backup is Json { is_saved = true }

// It's empty if it's missing or damaged, and none if the browser won't say what's there.
pub fn fetch() -> Backup? {
  match await Storage.get_file(key) {
    :found(file) => {
      text = await Files.read_text(file) else return Backup {}
      json.try_decode<Backup>(text) else Backup {}
    }
    :missing => Backup {}
    :failed(_) => none
  }
}

// If this fails, local storage still has everything, and the next save tries again.
pub fn keep(backup: Backup) {
  _ = await Storage.set_file(key, File([json.encode(backup)], key))
}
