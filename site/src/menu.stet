// The title screen.
import ./game
import ./receipt { Stars }
import ./rules/bill { dollars, stars }
import ./rules/week { Day }
import ./saved

pub view Menu() {
  live suggested = Day.all.first_where(day => stars_for(day) == 0) else Day.friday

  <hgroup class="title">
    <h1><span>"Wet Dogs,"</span>" Clean Sheets"</h1>
    <p>"A dog wash and a laundry have unwisely rented the same yard."</p>
  </hgroup>
  <aside class="side">
    <div class="actions">
      <button class="primary" autofocus on.click={game.start(@suggested)}>
        "Open up on {@suggested.title}"
      </button>
    </div>
    <ul class="days">
      for day in Day.all { <li><DayButton day={day}/></li> }
    </ul>
    <small class="wide-only">"No mouse? Press P during a day to see the keys."</small>
  </aside>
  <ul class="lessons">
    <li>
      <strong>"Tub, towel, gate."</strong>
      " Drag each dog through all three. Quick work earns a tip."
    </li>
    <li>
      <strong>"Watch the gauge."</strong>
      " A dog that passes its limit winds up and shakes, and may set off the next."
    </li>
    <li>
      <strong>"Park with care."</strong>
      " A drop hits the first thing in its path, and you pay for each one on a sheet."
    </li>
  </ul>
}

fn stars_for(day: Day) -> Size { stars(saved.best(day) else 0, day.goal_cents) }

view DayButton(day: Day) {
  <button on.click={game.start(day)}>
    <strong>{day.title}</strong>
    <Stars count={stars_for(day)}/>
    <small>{day.motto}</small>
    <small>
      if saved.best(day) is some(best) {
        "Best {dollars(best)}"
      } else {
        "{day.plan().bookings.size} dogs"
      }
    </small>
  </button>
}
