// What's shown round the yard on a lease's morning.
import ./game
import ./morning
import ./rules/advice { morning_advice }
import ./rules/bill { dollars }
import ./rules/gear { Gear }
import ./rules/lease { Lease, rent_for }
import ./rules/lease_days { dog_count, parties, seconds_open }
import ./rules/pace { clock_time }

pub view Office(lease: Lease) {
  // On a phone, the menu or the bill may have left the page scrolled past the till.
  task show_top { Window.scroll("html", 0, 0) }

  <header class="books">
    <h1>"Lease {lease.number}, day {lease.day()}"</h1>
    <dl>
      <div><dt>"Till"</dt><dd>{dollars(lease.till)}</dd></div>
      <div><dt>"Rent tonight"</dt><dd>{dollars(rent_for(lease.day()))}</dd></div>
    </dl>
  </header>
  <p class="advice" role="status">{morning_advice(morning.outlook)}</p>
  <aside class="side">
    <div class="doors">
      <button class="primary" autofocus on.click={game.open_up()}>"Open up"</button>
      <button on.click={game.show_menu()}>"Menu"</button>
    </div>
    <Shop lease={lease}/>
    <Diary lease={lease}/>
  </aside>
}

// A button stays enabled when its gear can't be had, so that pressing it says why.
view Shop(lease: Lease) {
  <section aria-label="The shop">
    <ul class="shop">
      for gear in Gear.all {
        <li>
          <button on.click={morning.buy(gear)}>
            <strong>"Buy {gear.title.lower_ascii()}"</strong>
            <small>"{dollars(gear.price_cents)} · own {lease.owned(gear)} of {gear.most}"</small>
          </button>
        </li>
      }
    </ul>
    <p class="reply" role="status">{morning.reply}</p>
  </section>
}

view Diary(lease: Lease) {
  <section aria-label="Today's dogs">
    <h2>"{dog_count(lease.day())} dogs in {clock_time(seconds_open(lease.day()))}"</h2>
    <ol class="diary">
      for turn, party in parties(lease.number, lease.day()) key turn {
        <li>
          <strong>
            if party.second == 0 { "At opening" } else { "After {clock_time(party.second)}" }
          </strong>
          <div>
            {party.breeds.map(breed => Text(breed.name)).join(", ")}
            if party.has_swum { " " <span class="brimming">"brimming"</span> }
          </div>
        </li>
      }
    </ol>
  </section>
}
