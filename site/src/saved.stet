// What the browser keeps between visits.
import json { Json }
import page
import storage
import ./backup { Backup }
import ./rules/lease { Evening, Lease, Stake, Stamp, close_day, take_over }
import ./rules/lease_days { LeaseNumber }
import ./rules/week { Day }

// The best total of each day, in cents, by the day's name.
data Records { best: Map<Text, i32> = Map() }
Records is Json

live records = storage.slot("wet-dogs.records", Records {})

pub fn best(day: Day) -> Int? { Int(try @records.value.best.get(day.name)) }

pub fn record(day: Day, total: Int) {
  if best(day) is some(kept) and kept >= total { return }
  cents = i32(total)
  @records.change(it => it.best[day.name] = max(cents, it.best.get(day.name) else cents))
}

live last_lease = storage.slot<Lease?>("wet-dogs.lease", none)

// When the lease was saved, which tells whether it or its backup is the newer.
live lease_time = storage.slot("wet-dogs.lease-time", 0, shows_notice: false)

// Until the backup has been read, the lease in local storage may be an old one.
var has_loaded = false

// The lease that can be carried on.
pub live lease: Lease? = if @has_loaded and @last_lease.value is some(last) and not last.is_up {
  last
} else {
  none
}

pub var has_dropped_lease = false

task drop_unreadable_lease {
  run while @has_loaded and @last_lease.is_unreadable

  @has_dropped_lease = true
  @last_lease.set(none)
}

fn change_lease<R: Owned>(make_change: pure fn(edit Lease?) -> R) -> R {
  before = @last_lease.value
  outcome = @last_lease.change(make_change)
  if @last_lease.value != before { note_lease_time() }
  outcome
}

// The time always goes up, even if the clock is put back.
fn note_lease_time() {
  now = Clock.now().ms()
  @lease_time.change((edit time) => time = max(time + 1, now))
}

// Returns what the player has to be asked about first, or none once the new lease is taken.
pub fn replace_lease(number: LeaseNumber, agreed: Stake?) -> Stake? {
  // A lease that a crash took may be about to come back.
  await until @has_loaded
  fresh = Lease(page.uuid(), number)
  at_stake = change_lease((edit kept) => take_over(edit kept, agreed, fresh))
  if at_stake is none { @has_dropped_lease = false }
  at_stake
}

// Changes the lease, unless another tab has just taken it past the morning that this one shows.
pub fn change_morning<R: Owned>(make_change: pure fn(edit Lease) -> R) -> R? {
  shown = @lease?.stamp() else return none
  change_lease((edit kept) => {
    if edit kept is some(newest) and newest.is_on(shown) { return some(make_change(edit newest)) }
    none
  })
}

// The most days that have been paid for. It's kept apart, so that it outlasts an unreadable lease.
live longest = storage.slot("wet-dogs.longest-lease", 0)
pub live longest_lease = @longest.value

pub fn count_day(stamp: Stamp, total: Int) -> Evening {
  cents = i32(total)
  evening = change_lease((edit kept) => close_day(edit kept, stamp, cents))
  if evening is :counted(counted) { record_lease(counted.days_paid()) }
  evening
}

fn record_lease(days: Int) { @longest.change((edit most) => most = max(most, days)) }

task follow_saves {
  restart on @last_lease.value, @longest.value, @records.value

  back_up()
}

// Takes from the backup whatever a crash has lost, and then brings the backup up to date.
action back_up() {
  queue if running

  found = await backup.fetch()

  // This tab may have missed another's save.
  @last_lease.read_again()
  @lease_time.read_again()
  if found is some(kept) { restore(kept) }
  @has_loaded = true

  // A slot whose save has failed no longer follows other tabs, so its value may be an old one.
  before = found else return
  if @last_lease.has_failed or @lease_time.has_failed { return }

  // An earlier version of the game saves a lease without its time.
  if @last_lease.value != before.lease and @lease_time.value == before.lease_time {
    note_lease_time()
  }

  after = Backup {
    lease: @last_lease.value,
    lease_time: @lease_time.value,
    longest_lease: @longest.value,
    best: @records.value.best,
  }

  if after != before { await backup.keep(after) }
}

fn restore(kept: Backup) {
  if kept.lease_time > @lease_time.value {
    @last_lease.set(kept.lease)
    @lease_time.set(kept.lease_time)
  }

  // These only ever rise, so the higher is the newer.
  if kept.longest_lease > @longest.value { record_lease(kept.longest_lease) }
  for day in Day.all {
    if kept.best.get(day.name) is some(cents) { record(day, cents) }
  }
}

live muting = storage.slot("wet-dogs.is-muted", false)
pub live is_muted = @muting.value

pub fn toggle_sound() { @muting.set(not @is_muted) }
