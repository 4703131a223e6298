// What the browser keeps between visits.
import json { Json }
import page
import storage
import ./rules/lease { Evening, Lease, Stake, Stamp, close_day, take_over }
import ./rules/lease_days { LeaseNumber }
import ./rules/week { Day }

// The best total of each day, in cents, by the day's name.
data Records { best: Map<Text, i32> = Map() }
Records is Json

live records = storage.slot("wet-dogs.records", Records {})

pub fn best(day: Day) -> Int? { Int(try @records.value.best.get(day.name)) }

pub fn record(day: Day, total: Int) {
  if best(day) is some(kept) and kept >= total { return }
  cents = i32(total)
  @records.change(it => it.best[day.name] = max(cents, it.best.get(day.name) else cents))
}

live last_lease = storage.slot<Lease?>("wet-dogs.lease", none)

// The lease that can be carried on.
pub live lease: Lease? = if @last_lease.value is some(last) and not last.is_up {
  last
} else {
  none
}

pub var has_dropped_lease = false

task drop_unreadable_lease {
  run while @last_lease.is_unreadable

  @has_dropped_lease = true
  @last_lease.set(none)
}

// Returns what the player has to be asked about first, or none once the new lease is taken.
pub fn replace_lease(number: LeaseNumber, agreed: Stake?) -> Stake? {
  fresh = Lease(page.uuid(), number)
  at_stake = @last_lease.change((edit kept) => take_over(edit kept, agreed, fresh))
  if at_stake is none { @has_dropped_lease = false }
  at_stake
}

// Changes the lease, unless another tab has just taken it past the morning that this one shows.
pub fn change_morning<R: Owned>(make_change: pure fn(edit Lease) -> R) -> R? {
  shown = @lease?.stamp() else return none
  @last_lease.change((edit kept) => {
    if edit kept is some(newest) and newest.is_on(shown) { return some(make_change(edit newest)) }
    none
  })
}

// The most days that have been paid for. It's kept apart, so that it outlasts an unreadable lease.
live longest = storage.slot("wet-dogs.longest-lease", 0)
pub live longest_lease = @longest.value

pub fn count_day(stamp: Stamp, total: Int) -> Evening {
  cents = i32(total)
  evening = @last_lease.change((edit kept) => close_day(edit kept, stamp, cents))
  if evening is :counted(counted) {
    days = counted.days_paid()
    @longest.change((edit most) => most = max(most, days))
  }

  evening
}

live muting = storage.slot("wet-dogs.is-muted", false)
pub live is_muted = @muting.value

pub fn toggle_sound() { @muting.set(not @is_muted) }
