// The bill that ends a day.
import extra/data_table { column }
import widgets/dialog
import ./counting
import ./game
import ./rules/bill { Line, accounts, dollars, star_totals, stars }
import ./rules/lease { Evening, rent_for }
import ./saved
import ./today

pub view Receipt() {
  var shows_accounts = false
  live total = today.bill.total()

  <aside class="side">
    <section class="receipt" aria-label="The bill">
      <h2>"{today.title}'s bill"</h2>
      <p class="muted">"Suds & Paws, and the Snow White Laundry"</p>
      <dl>
        <Charge label="Dogs sent home" line={today.bill.washes}/>
        <Charge label="Tips for speed" line={today.bill.tips}/>
        <Charge label="Spotless sheets" line={today.bill.spotless}/>
        <Charge label="Water spots" line={today.bill.water}/>
        <Charge label="Mud spots" line={today.bill.mud}/>
        <div class="total"><dt>"Total"</dt><dd class.bad={@total < 0}>{dollars(@total)}</dd></div>
      </dl>
      if today.job is :weekday(day) { <Verdict total={@total} goal={day.goal_cents}/> }
      if counting.evening is some(evening) { <Reckoning evening={evening}/> }
    </section>
    <div class="actions">
      match today.job {
        :weekday(day) => {
          if day.next() is some(next) {
            <button class="primary" autofocus on.click={game.start_weekday(next)}>
              "On to {next.title}"
            </button>
          }
          <button on.click={game.start_weekday(day)}>"Try again"</button>
        }
        :leased(stamp) => if saved.lease is some(lease) and lease.stamp().id == stamp.id {
          <button class="primary" autofocus on.click={game.show_morning()}>
            "On to day {lease.day()}"
          </button>
        }
      }
      <button on.click={@shows_accounts = true}>"Dog by dog"</button>
      <button on.click={game.show_menu()}>"Menu"</button>
    </div>
    if @shows_accounts { <Accounts on.close={@shows_accounts = false}/> }
  </aside>
}

view Verdict(total: Int, goal: Int) {
  <Stars count={stars(total, goal)}/>
  <p class="verdict">
    if star_totals(goal).first_where(needed => needed > total) is some(needed) {
      "The next star is at {dollars(needed)}."
    } else {
      "Who's a good groomer? You are."
    }
  </p>
}

view Reckoning(evening: Evening) {
  match evening {
    :counted(lease) => {
      rent = rent_for(lease.day() - 1)
      <dl class="reckoning">
        if lease.is_up {
          <div><dt>"Rent, not paid"</dt><dd>{dollars(rent)}</dd></div>
        } else {
          <div><dt>"Rent, paid"</dt><dd class="bad">{dollars(-rent)}</dd></div>
        }
        <div><dt>"Till"</dt><dd class.bad={lease.till < 0}>{dollars(lease.till)}</dd></div>
      </dl>
      if lease.is_up {
        <p class="verdict bad">
          "The lease is up. You paid for {lease.days_paid().with_noun("day", "days")}."
        </p>
      }
    }
    :counted_already => <p class="verdict bad">
      "This day didn't count, since another tab had already counted it."
    </p>
    :lease_gone => <p class="verdict bad">
      "This day didn't count, since its lease has been replaced or dropped."
    </p>
  }
}

view Charge(label: Str, line: Line) {
  <div>
    <dt>"{label} ×{line.count}"</dt><dd class.bad={line.cents < 0}>{dollars(line.cents)}</dd>
  </div>
}

pub view Stars(count: Size) {
  <span class="stars" role="img" aria-label="{count} of 3 stars">
    for star in 0..3 { <span class.earned={star < count}>"★"</span> }
  </span>
}

view Accounts(on.close) {
  live columns = [
    column("name", "Dog"),
    column("shakes", "Shakes", numeric: true),
    column("set_off", "Set off", numeric: true),
    column("paid", "Paid", numeric: true),
    column("damage", "Damage", numeric: true),
  ]
  live table = data_table.table(
    accounts(today.shift.yard),
    account => account.name,
    @columns,
    default_sort: "-damage",
  )

  <dialog.Dialog aria-label="Dog by dog" on.close={on.close()}>
    <h2>"Dog by dog"</h2>
    <data_table.Table table={@table} label="Dogs" style.max-height="60vh">
      view cell(account, field) {
        match field {
          "paid" => "{dollars(account.paid)}"
          "damage" => "{dollars(account.damage)}"
          else => "{@table.cell_text(account, field)}"
        }
      }
    </data_table.Table>
    <footer class="row"><button on.click={on.close()}>"Close"</button></footer>
  </dialog.Dialog>
}
