// The title screen.
import widgets/dialog
import ./game
import ./receipt { Stars }
import ./rules/bill { dollars, stars }
import ./rules/lease { Stake }
import ./rules/lease_days { LeaseNumber }
import ./rules/week { Day }
import ./saved

pub view Menu() {
  live suggested = Day.all.first_where(day => stars_for(day) == 0) else Day.friday

  <hgroup class="title">
    <h1><span>"Wet Dogs,"</span>" Clean Sheets"</h1>
    <p>"A dog wash and a laundry have unwisely rented the same yard."</p>
  </hgroup>
  <aside class="side">
    if saved.has_dropped_lease {
      <p class="bad" role="alert">"Your saved lease couldn't be read, so it has been dropped."</p>
    }
    <div class="actions">
      <button class="primary" autofocus on.click={game.start_weekday(@suggested)}>
        "Open up on {@suggested.title}"
      </button>
      if saved.lease is some(lease) {
        <button on.click={game.show_morning()}>
          "Carry on lease {lease.number}: day {lease.day()}, {dollars(lease.till)}"
        </button>
      }
    </div>
    <ul class="days">
      for day in Day.all { <li><DayButton day={day}/></li> }
    </ul>
    <LeaseForm/>
    <small class="wide-only">"No mouse? Press P during a day to see the keys."</small>
  </aside>
  <ul class="lessons">
    <li>
      <strong>"Tub, towel, gate."</strong>
      " Drag each dog through all three. Quick work earns a tip."
    </li>
    <li>
      <strong>"Watch the gauge."</strong>
      " A dog that passes its limit winds up and shakes, and may set off the next."
    </li>
    <li>
      <strong>"Park with care."</strong>
      " A drop hits the first thing in its path, and you pay for each one on a sheet."
    </li>
  </ul>
}

fn stars_for(day: Day) -> Size { stars(saved.best(day) else 0, day.goal_cents) }

view DayButton(day: Day) {
  <button on.click={game.start_weekday(day)}>
    <strong>{day.title}</strong>
    <Stars count={stars_for(day)}/>
    <small>{day.motto}</small>
    <small>
      if saved.best(day) is some(best) {
        "Best {dollars(best)}"
      } else {
        "{day.plan().bookings.size} dogs"
      }
    </small>
  </button>
}

fn typed_or_drawn(typed: Str) -> LeaseNumber? {
  if typed.is_blank() { return 1 + Random.below(9999) }
  LeaseNumber.of(try typed.trim().parse_digits(10))
}

pub fn agrees_to_lose(stake: Stake) -> Bool {
  await dialog.confirm(
    "Give up lease {stake.stamp.number}?",
    detail: "It's on day {stake.stamp.day}, with {dollars(stake.till)} in the till. Only one lease is kept.",
    accept: "Replace it",
    decline: "Keep it",
    is_destructive: true,
  )
}

view LeaseForm() {
  var typed = ""
  var is_refused = false

  action take_lease() {
    skip if running

    chosen = typed_or_drawn(@typed)
    @is_refused = chosen is none
    number = chosen else return

    // Another tab may change the lease while a question is open, which calls for another.
    var at_stake = await saved.replace_lease(number, none)
    while at_stake is some(stake) {
      if not await agrees_to_lose(stake) { return }
      at_stake = await saved.replace_lease(number, stake)
    }

    game.show_morning()
  }

  <form class="lease" aria-label="The long lease" on.submit={take_lease()}>
    <div>
      <strong>"The long lease"</strong>
      <small>"Fresh days, until you can't pay the rent."</small>
      if saved.record > 0 {
        <small class="record">"Your record is {saved.record.with_noun("day", "days")}."</small>
      }
    </div>
    <div class="signing">
      <input
        aria-label="Lease number"
        aria-invalid={@is_refused}
        inputmode="numeric"
        autocomplete="off"
        placeholder="Any number"
        value={edit @typed}
      />
      <button>"Take a new lease"</button>
    </div>
    if @is_refused {
      <small class="bad" role="alert">
        "Type a whole number from 1 to 9999, or leave it blank."
      </small>
    }
  </form>
  <dialog.ConfirmDialog/>
}
