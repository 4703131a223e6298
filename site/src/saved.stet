// What local storage keeps between visits. backup.stet puts back what a crash loses.
import json { Json }
import page
import storage
import ./backup
import ./rules/lease { Evening, Lease, Stake, Stamp, count_day, take_over }
import ./rules/lease_days { LeaseNumber }
import ./rules/week { Day }

// The best total of each weekday, in cents, by the day's name.
data Bests { best: Map<Text, i32> = Map() }
Bests is Json

// The key is from when the bests were called records. Players' saves are under it, so it stays.
live bests_slot = storage.slot("wet-dogs.records", Bests {})
pub live bests = @bests_slot.value.best

pub fn best(day: Day) -> Int? { Int(try @bests.get(day.name)) }

pub fn raise_best(day: Day, total: Int) {
  // A day that's over offers its total in every frame, which mustn't go to storage each time.
  if best(day) is some(kept) and kept >= total { return }

  // The newest save may still be higher, if this tab has missed another's.
  cents = i32(total)
  @bests_slot.change(it => it.best[day.name] = max(cents, it.best.get(day.name) else cents))
}

// The record is the most days of a lease that have been paid for. It's kept apart from the lease,
// so that it outlasts an unreadable one.
live record_slot = storage.slot("wet-dogs.longest-lease", 0)
pub live record = @record_slot.value

pub fn raise_record(days: Int) { @record_slot.change((edit most) => most = max(most, days)) }

// The last lease that was taken, even if it's up.
live lease_slot = storage.slot<Lease?>("wet-dogs.lease", none)
pub live last_lease = @lease_slot.value

// When the lease was saved, which tells whether it or its backup is the newer.
live lease_time_slot = storage.slot("wet-dogs.lease-time", 0, shows_notice: false)
pub live lease_time = @lease_time_slot.value

pub live has_failed_to_save_lease = @lease_slot.has_failed or @lease_time_slot.has_failed

// The lease that can be carried on. Until the backup has been read, this may have an old one.
pub live lease: Lease? = if backup.has_been_read and @last_lease is some(last) and not last.is_up {
  last
} else {
  none
}

pub var has_dropped_lease = false

task drop_unreadable_lease {
  run while backup.has_been_read and @lease_slot.is_unreadable

  @has_dropped_lease = true
  @lease_slot.set(none)
}

fn change_lease<R: Owned>(make_change: pure fn(edit Lease?) -> R) -> R {
  before = @lease_slot.value
  outcome = @lease_slot.change(make_change)
  if @lease_slot.value != before { note_lease_time() }
  outcome
}

// The time always goes up, even if the clock is put back.
pub fn note_lease_time() {
  now = Clock.now().ms()
  @lease_time_slot.change((edit time) => time = max(time + 1, now))
}

pub fn read_lease_again() {
  @lease_slot.read_again()
  @lease_time_slot.read_again()
}

// Unlike a change, this keeps the time at which the lease was first saved.
pub fn put_back_lease(lost: Lease?, time: Int) {
  @lease_slot.set(lost)
  @lease_time_slot.set(time)
}

// Returns what the player has to be asked about first, or none once the new lease is taken.
pub fn replace_lease(number: LeaseNumber, agreed: Stake?) -> Stake? {
  // A lease that a crash took may be about to come back.
  await until backup.has_been_read
  fresh = Lease(page.uuid(), number)
  at_stake = change_lease((edit kept) => take_over(edit kept, agreed, fresh))
  if at_stake is none { @has_dropped_lease = false }
  at_stake
}

// Changes the lease, unless another tab has just taken it past the morning that this one shows.
pub fn change_morning<R: Owned>(make_change: pure fn(edit Lease) -> R) -> R? {
  shown = @lease?.stamp() else return none
  change_lease((edit kept) => {
    if edit kept is some(newest) and newest.is_on(shown) { return some(make_change(edit newest)) }
    none
  })
}

// Puts a day's total in the till, pays the rent if it can, and raises the record.
pub fn count_lease_day(stamp: Stamp, total: Int) -> Evening {
  cents = i32(total)
  evening = change_lease((edit kept) => count_day(edit kept, stamp, cents))
  if evening is :counted(counted) { raise_record(counted.days_paid()) }
  evening
}

live muted_slot = storage.slot("wet-dogs.is-muted", false)
pub live is_muted = @muted_slot.value

pub fn toggle_sound() { @muted_slot.set(not @is_muted) }
