// What the browser keeps between visits.
import json { Json }
import storage
import ./rules/week { Day }

// The best total of each day, in cents, by the day's name.
data Records { best: Map<Text, i32> = Map() }
Records is Json

live records = storage.slot("wet-dogs.records", Records {})

pub fn best(day: Day) -> Int? { Int(try @records.value.best.get(day.name)) }

pub fn record(day: Day, total: Int) {
  if best(day) is some(kept) and kept >= total { return }
  cents = i32(total)
  @records.change(it => it.best[day.name] = max(cents, it.best.get(day.name) else cents))
}

live muting = storage.slot("wet-dogs.is-muted", false)
pub live is_muted = @muting.value

pub fn toggle_sound() { @muting.set(not @is_muted) }
